// The search works toward a lesson, and states each part that isn't met.

import /lesson { Lesson }
import /solver { Solver }
import ./support/lamps { four_facts, four_lamps, one_sum, thin_lamps, two_sums }
import ./support/listed { Listed, cells, detour, five_cells, three_cells }
import ./support/shorthand { Level, between, clue_count, clues, quota }

with Solver = four_lamps

test "thinning goes on until a quota is met" (seed: u64) {
  puzzle = three_cells.thin(between(0, 15), seed, Lesson { quotas: [quota(0, 2, 2)] })
  expect clue_count(puzzle) == 1 and puzzle.verdict == :on_target
  expect puzzle.hints.map(hint => hint.is_needed) == [true, true]
}

test "a quota that's out of reach leaves the puzzle off lesson" (seed: u64) {
  puzzle = three_cells.thin(between(0, 15), seed, Lesson { quotas: [quota(0, 3, 5)] })
  expect clue_count(puzzle) == 1 and puzzle.verdict == :off_lesson
  expect puzzle.statement
    == "Target missed: difficulty 10 is within the 0 to 15 that was asked for."
      + " Too few needed hints by technique 0: 2 (at least 3)."
}

test "the largest quotas still get as much practice as there can be" {
  most = u64.max_value()
  quotas = [quota(one_sum, most, most), quota(two_sums, most, most)]
  puzzle = thin_lamps(between(0, 100), max_swaps: 100, lesson: Lesson { quotas })
  expect puzzle.hints.count(hint => hint.is_needed) == 4
  expect puzzle.statement.ends_with(" (at least 18446744073709551615).")
}

// Without A there's no use for technique 1, and once B has gone too, there's nothing left to swap.
test "a clue that could be spared stays if the practice depends on it" (seed: u64) {
  lesson = Lesson { clues: clues(0, 1), quotas: [quota(1, 1, 1)] }
  puzzle = detour(:in_group(0)).thin(between(0, 9), seed, lesson, max_swaps: 1000)
  expect puzzle.given == [true, false, false, false] and puzzle.verdict == :on_target
}

test "a range of clues counts facts and not groups, and includes the fixed ones" (seed: u64) {
  target = between(0, 100)
  reached = five_cells.thin(target, seed, Lesson { clues: clues(2, 4) })
  expect clue_count(reached) == 3 and reached.difficulty == 10 and reached.verdict == :on_target

  missed = five_cells.thin(target, seed, Lesson { clues: clues(2, 2) })
  expect clue_count(missed) == 3 and missed.statement.ends_with(" Too many clues: 3 (at most 2).")
}

test "a lesson that every puzzle meets changes nothing" (easiest: Level, width: Level, seed: u64) {
  lesson = Lesson { clues: clues(0, 10), quotas: [quota(two_sums, 0, 4), quota(one_sum, 0, 4)] }
  expect thin_lamps(between(easiest, easiest + width), four_facts, seed, 10, lesson)
    == thin_lamps(between(easiest, easiest + width), four_facts, seed, 10)
}

test "a puzzle with no facts has too few clues" (seed: u64) {
  empty = Listed { ..cells([]), rivals: [] }
  puzzle = empty.thin(between(0, 0), seed, Lesson { clues: clues(1, 2) })
  expect puzzle.hints.is_empty()
  expect puzzle.statement
    == "Target missed: difficulty 0 is within the 0 to 0 that was asked for."
      + " Too few clues: 0 (at least 1)."
}
