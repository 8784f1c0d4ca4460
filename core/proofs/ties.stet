// A lemma about the refusal of a tie of parts.

part of declaration

proof fn Declaration.refusal_explains(
  self,
  problem: Problem,
  conflict: Conflict,
  name_a: Str,
  name_b: Str,
  pairs: Pairs,
) {
  require conflict.first.entry < @layout.size, name_a == @layout.spelled(conflict.first.entry)
  require conflict.second.entry < @layout.size, name_b == @layout.spelled(conflict.second.entry)
  require identical(
    problem,
    tie_refusal(name_a, conflict.first.limit, name_b, conflict.second.limit),
  )

  claim every k in 0..pairs.count {
    if @marks.blames(conflict, pairs, k) { @explains_pair(problem, pairs, k) }
  }
}
