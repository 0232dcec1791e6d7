// Only a hint that the answer rests on is needed, and counts as practice.

import /lesson { Lesson }
import ./support/listed { dead_ends }
import ./support/shorthand { between, quota }

test "a hint that leads nowhere isn't needed, and nor is one that only leads to it" (seed: u64) {
  puzzle = dead_ends(3).thin(between(0, 10), seed)
  expect puzzle.hints.map(hint => hint.is_needed) == [false, false, true, true]
  expect puzzle.difficulty == 7
}

test "a hint isn't needed for a fact that an earlier one made known" (seed: u64) {
  expect dead_ends(1).thin(between(0, 10), seed).hints.map(hint => hint.is_needed)
    == [true, false, false, true]
}

test "hints that lead nowhere can miss a quota at both ends" (seed: u64) {
  puzzle = dead_ends(3).thin(between(0, 10), seed, Lesson { quotas: [quota(1, 1, 1)] })
  expect puzzle.hints == dead_ends(3).thin(between(0, 10), seed).hints
  expect puzzle.statement
    == "Target missed: difficulty 7 is within the 0 to 10 that was asked for."
      + " Too few needed hints by technique 1: 0 (at least 1)."
      + " Too many hints by technique 1: 2 (at most 1)."
}
