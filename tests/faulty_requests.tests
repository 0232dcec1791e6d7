// The first fault in a request is reported, before any solver is asked.

import /lesson { Lesson }
import /solver { Solver }
import /thinner { explain }
import ./support/lamps { four_lamps, thin_lamps }
import ./support/listed { Listed, cells, three_cells }
import ./support/shorthand { between, clues, quota }

with Solver = four_lamps

test "an empty target is refused" {
  expect thin_lamps(between(5, 4)) fails :empty_target
  expect explain(:empty_target) == "the target's easiest difficulty is above its hardest"
}

test "a faulty lesson is refused before any solver is asked" {
  target = between(0, 15)
  expect three_cells.thin(target, 1, Lesson { clues: clues(3, 2) }) fails :empty_clue_range
  expect three_cells.thin(target, 1, Lesson { quotas: [quota(0, 2, 1)] }) fails :empty_quota(0)

  stray = [quota(9, 0, 0)]
  expect three_cells.thin(target, 1, Lesson { quotas: stray }) fails :quota_not_allowed(9)

  twice = [quota(0, 1, 2), quota(0, 1, 2)]
  expect three_cells.thin(target, 1, Lesson { quotas: twice }) fails :repeated_quota(0)
  expect Solver.find_rival never called and Solver.next_deduction never called
}

test "a blank that isn't a fact is refused after the lesson, and before any solver is asked" {
  target = between(0, 15)
  expect three_cells.thin(target, 1, blanks: [0, 3, -1]) fails :no_such_blank(3)
  expect three_cells.thin(target, 1, blanks: [-1]) fails :no_such_blank(-1)
  expect three_cells.thin(target, 1, Lesson { clues: clues(3, 2) }, [3]) fails :empty_clue_range
  expect Solver.find_rival never called and Solver.next_deduction never called
}

test "a blank that's a fixed clue is refused, after any that isn't a fact" {
  two_fixed = cells([:in_group(0), :fixed, :fixed])
  target = between(0, 15)
  expect two_fixed.thin(target, 1, blanks: [0, 2, 1]) fails :fixed_blank(2)
  expect two_fixed.thin(target, 1, blanks: [2, 3]) fails :no_such_blank(3)
  expect Solver.find_rival never called and Solver.next_deduction never called
}

test "faults go in the order of target, techniques, clues, quotas and blanks" (seed: u64) {
  repeated = Listed { ..three_cells, techniques: three_cells.techniques + three_cells.techniques }
  quotas = [quota(9, 2, 1)]
  lesson = Lesson { clues: clues(3, 2), quotas }
  blanks = [3]
  expect repeated.thin(between(5, 4), seed, lesson, blanks) fails :empty_target
  expect repeated.thin(between(0, 15), seed, lesson, blanks) fails :repeated_technique(0)
  expect three_cells.thin(between(0, 15), seed, lesson, blanks) fails :empty_clue_range
  expect three_cells.thin(between(0, 15), seed, Lesson { quotas }, blanks) fails :empty_quota(9)
}
