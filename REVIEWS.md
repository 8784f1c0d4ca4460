# Reviews

## 2027-01-08, after renames (d9356c2)

**No bug found.**

What I tried, all from a separate program that imports the package:
- About 830,000 random calls on 24,000 declarations, compared with a Python model written for this review: ties, freezes, bounds, sets, unpacks, gradients and all four carries, including a carry from a vector to itself. They had nested and empty parts, odd names, renames that collide or overlap, and 0, -0, NaN and infinities. Every value, loss and decision to refuse agreed.
- Malformed names in renames, empty parts with axes of 2^63 - 1, NaNs with different bits, and naming, freezing and bounding at the end of a declaration of 2^32 entries. I made no vector of more than 10 million.
- Times at 250,000 and at a million of each: ties in a chain or a star, tied rows, refused ties, parts in one group, and renames, even all to one entry. Each grew about in step, and none took over 2.4 s.
- README.md's example, the demo and the bench.

For the owner to decide:
- **A replaced value is dropped even when the renamed one doesn't arrive.** This is part of the first open question in NOTES.md. The earlier vector has a = NaN and b = 2, and the new one has b, bounded from 0 to 5, with a fill of 1. With a renamed to b, the lossy carry leaves b at 1, and says that b "is now replaced by a renamed entry". Both losses are reported, but the fitted 2 could have been kept.
- **A refusal doesn't say which vector lacks a name.** When peaks shrinks from 3 to 2, renaming peaks[2] to peaks[2] and renaming peaks[3] to peaks[1] both give just `nothing is named "…"`, though one is missing from the new vector and the other from the earlier one.
- **README.md's bytes for each entry leave out the declaration.** Making a vector of 10 million entries peaks at 25 bytes each with no bounds, and 41 with one entry bounded, as it says. With all of them bounded, it's 89.
- **NOTES.md says that groups nest to any depth,** while README.md gives the stack's limit. 70,000 levels work, and 100,000 end the program. No real model comes near that.
