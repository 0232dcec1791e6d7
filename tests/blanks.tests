// A blank is never printed, and nor is the rest of its group.

import /lesson { Lesson }
import /solver { Rules, Solver }
import /thinner { Request, thin }
import ./support/fair { expect_fair }
import ./support/lamps { Blanks, Role, easy, four_lamps, hard, thin_lamps }
import ./support/listed { three_cells }
import ./support/shorthand { Level, between, clues }

with Solver = four_lamps

test "blanks are worked out, whatever their order and however often they're listed" (seed: u64) {
  puzzle = three_cells.thin(between(10, 15), seed, blanks: [0, 1])
  expect puzzle.given == [false, false, true]
  expect puzzle.hints.map(hint => hint.deduction.conclusions) == [[0], [1]]
  expect puzzle.verdict == :on_target and puzzle.difficulty == 10
  expect three_cells.thin(between(10, 15), seed, blanks: [1, 0, 1]) == puzzle
}

test "a blank isn't printed even if that makes the puzzle too hard" (seed: u64) {
  puzzle = three_cells.thin(between(0, 0), seed, blanks: [1])
  expect puzzle.given == [true, false, true]
  expect puzzle.statement
    == "Target missed: difficulty 5 is harder than the 0 to 0 that was asked for."
}

test "a blank isn't printed even if that leaves too few clues" (seed: u64) {
  puzzle = three_cells.thin(between(0, 15), seed, Lesson { clues: clues(3, 3) }, blanks: [0])
  expect puzzle.given == [false, true, true] and puzzle.verdict == :off_lesson
  expect puzzle.statement
    == "Target missed: difficulty 5 is within the 0 to 15 that was asked for."
      + " Too few clues: 2 (at least 3)."
}

test "a blank that's hidden already changes nothing" (easiest: Level, width: Level, seed: u64) {
  target = between(easiest, easiest + width)
  with_fourth = three_cells.with_hidden_fact(is_answer: false)
  expect with_fourth.thin(target, seed, blanks: [3]) == with_fourth.thin(target, seed)
}

// No technique concludes a sum, so the puzzle would be stuck if this one had to be worked out.
test "a blank doesn't become part of the answer" {
  expect thin_lamps(between(0, 0), blanks: [4]).given == four_lamps.flags([0, 1, 2, 3])
}

test "any blanks are left out of a fair puzzle, unless the other groups can't make one" (
  listed: Blanks,
  groups: [Role; 10],
  easiest: Level,
  width: Level,
  swaps: Level,
  seed: u64,
) {
  facts = four_lamps.facts(at => :in_group(groups[at]))
  blanks = listed.map(blank => Int(blank))
  target = between(easiest, easiest + width)
  request = Request { facts, techniques: [easy, hard], target, max_swaps: u32(swaps), seed, blanks }

  every_clue = groups.map(group => blanks.all(blank => groups[blank] != group))
  puzzle = thin(Rules(0), request) catch problem {
    expect not four_lamps.can_finish(every_clue)
    has_rival = four_lamps.solutions(every_clue).size > 1
    expect problem == if has_rival { :ambiguous(:all_but_blanks) } else { :stuck(:all_but_blanks) }
    return
  }

  expect_fair(four_lamps, request, puzzle)
  expect blanks.all(blank => not puzzle.given[blank])

  repeated = blanks.reversed() + blanks
  expect thin(Rules(0), Request { ..request, blanks: repeated }) == puzzle
}
