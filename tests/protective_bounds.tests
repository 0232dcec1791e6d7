// The hardest difficulty, each quota's most and the least clues aren't given up for anything else.

import /lesson { Lesson }
import /solver { Solver }
import ./support/arbitrary { Arbitrary, Cost, choice_of }
import ./support/listed { five_cells, shortcut, three_cells }
import ./support/shorthand { Level, between, clue_count, clues, quota }

test "a lesson holds the thinning back" (seed: u64) {
  puzzle = three_cells.thin(between(0, 15), seed, Lesson { clues: clues(2, 3) })
  expect clue_count(puzzle) == 2 and puzzle.verdict == :on_target
  expect puzzle.statement
    == "Target reached: difficulty 5 is within the 0 to 15 that was asked for."

  by_quota = three_cells.thin(between(0, 15), seed, Lesson { quotas: [quota(0, 0, 1)] })
  expect clue_count(by_quota) == 2 and by_quota.statement == puzzle.statement
}

test "no clue goes for the sake of difficulty if there are too few already" (seed: u64) {
  puzzle = three_cells.thin(between(10, 15), seed, Lesson { clues: clues(4, 9) })
  expect clue_count(puzzle) == 3 and puzzle.verdict == :too_easy
  expect puzzle.statement
    == "Target missed: difficulty 0 is easier than the 10 to 15 that was asked for."
      + " Too few clues: 3 (at least 4)."
  expect Solver.next_deduction never called
}

test "a puzzle isn't made too hard for the sake of its lesson" (seed: u64) {
  puzzle =
    three_cells.thin(between(0, 7), seed, Lesson { clues: clues(0, 1), quotas: [quota(0, 2, 2)] })

  expect clue_count(puzzle) == 2 and puzzle.verdict == :off_lesson
  expect puzzle.statement
    == "Target missed: difficulty 5 is within the 0 to 7 that was asked for."
      + " Too many clues: 2 (at most 1). Too few needed hints by technique 0: 1 (at least 2)."
}

test "a miss isn't made harder for the sake of practice" {
  puzzle = shortcut(10).thin(between(0, 4), u64(each(1..41)), Lesson { quotas: [quota(1, 1, 99)] })
  expect puzzle.given[..2] == [false, true]
  expect puzzle.statement
    == "Target missed: difficulty 5 is harder than the 0 to 4 that was asked for."
      + " Too few needed hints by technique 1: 0 (at least 1)."
}

test "a miss isn't taken further over a quota for the sake of difficulty" {
  (easiest, relation) = each((0, "within"), (8, "easier than"))
  lesson = Lesson { quotas: [quota(1, 0, 0)] }
  puzzle = shortcut(9).thin(between(easiest, 20), u64(each(1..41)), lesson)
  expect puzzle.given[..2] == [false, true]
  expect puzzle.statement
    == "Target missed: difficulty 6 is {relation} the {easiest} to 20 that was asked for."
      + " Too many hints by technique 1: 1 (at most 0)."
}

test "a blank may put a puzzle past every bound, and then no more clues go" (seed: u64) {
  lesson = Lesson { clues: clues(4, 5), quotas: [quota(0, 0, 1)] }
  puzzle = five_cells.thin(between(0, 5), seed, lesson, blanks: [1])
  expect Solver.find_rival.calls.size == 1
  expect puzzle.given == [true, false, false, true, true]
  expect puzzle.statement
    == "Target missed: difficulty 10 is harder than the 0 to 5 that was asked for."
      + " Too few clues: 3 (at least 4). Too many hints by technique 0: 2 (at most 1)."
}

type Count = u64 where it <= 9
type Uses = u64 where it <= 1

test "a lesson is met if it's come across, and no protective bound is given up for it" (
  solver: Arbitrary,
  ends: [Cost; 2],
  clue_ends: [Count; 2]?,
  uses: Map<Cost, [Uses; 2]>,
  swaps: Level,
  seed: u64,
) {
  target = between(min(ends[0], ends[1]), max(ends[0], ends[1]))
  quotas = uses.map((technique, [a, b]) => quota(technique, min(a, b), max(a, b)))
  lesson = Lesson { clues: clue_ends.map(([a, b]) => clues(min(a, b), max(a, b))), quotas }
  puzzle = solver.thin(target, seed, u32(swaps), lesson)

  printed = choice_of(puzzle.given)
  with_every_clue = solver.standing(15, target, lesson)
  for bound, amount in solver.standing(printed, target, lesson).past {
    expect amount <= with_every_clue.past[bound]
  }

  is_reached = solver.reaches(printed, target, lesson)
  asked = Solver.find_rival.calls.map(call => choice_of(call.args.given))
  expect is_reached == asked.any(choice => solver.reaches(choice, target, lesson))
  expect is_reached == (puzzle.verdict == :on_target)
  expect is_reached == puzzle.statement.starts_with("Target reached")
  for group in 0..4 {
    if is_reached and puzzle.given[group] {
      expect not solver.reaches(printed - (1 << group), target, lesson)
    }
  }
}
