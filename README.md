# flatvec

A flat vector divided into named, nested and shaped parts, with frozen and tied entries left out of the shorter vector that a solver sees.
