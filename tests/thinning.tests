// A group goes if it can be spared, and a puzzle that comes on target stays there.

import /solver { Solver }
import ./support/arbitrary { Arbitrary, Cost, choice_of }
import ./support/lamps { Lamps, Role, Sums, four_lamps, thin_lamps }
import ./support/listed { detour, three_cells }
import ./support/shorthand { Level, between, clue_count }

with Solver = four_lamps

test "a target that allows any difficulty leaves just one clue for each lamp" {
  puzzle = thin_lamps(between(1, 40), seed: u64(each(0..9)))
  expect puzzle.verdict == :on_target and clue_count(puzzle) == 4
}

test "clues that make no difference are removed even after the target is reached" {
  expect thin_lamps(between(0, 0), seed: u64(each(0..5))).given == four_lamps.flags([0, 1, 2, 3])
}

test "a target that starts at 0 is thinned as far as fairness allows" (seed: u64) {
  puzzle = three_cells.thin(between(0, 15), seed)
  expect clue_count(puzzle) == 1 and puzzle.hints.size == 2
  expect puzzle.statement
    == "Target reached: difficulty 10 is within the 0 to 15 that was asked for."
}

test "thinning stops short of the top of the range if the next group would pass it" (seed: u64) {
  puzzle = three_cells.thin(between(0, 7), seed)
  expect clue_count(puzzle) == 2 and puzzle.difficulty == 5
}

test "a target of 0 to 0 gets a finished grid" (seed: u64) {
  puzzle = three_cells.thin(between(0, 0), seed)
  expect puzzle.given == [true, true, true] and puzzle.hints.is_empty()
  expect puzzle.verdict == :on_target
}

test "a technique that costs nothing lets a target of 0 to 0 be thinned" (seed: u64) {
  puzzle = three_cells.with_cost(0).thin(between(0, 0), seed)
  expect clue_count(puzzle) == 1 and puzzle.hints.size == 2
  expect puzzle.statement == "Target reached: difficulty 0 is within the 0 to 0 that was asked for."
}

test "the largest costs add up without wrapping" (seed: u64) {
  puzzle = three_cells.with_cost(4294967295).thin(between(0, 9000000000), seed)
  expect clue_count(puzzle) == 1 and puzzle.hints.size == 2
  expect puzzle.statement
    == "Target reached: difficulty 8589934590 is within the 0 to 9000000000 that was asked for."
}

test "a group that couldn't go at first is removed once another has gone" (seed: u64) {
  puzzle = detour(:in_group(0)).thin(between(0, 6), seed, max_swaps: 1000)
  expect not puzzle.given.has(true) and puzzle.difficulty == 5
}

test "a group stays if the puzzle would be too easy without it" (seed: u64) {
  puzzle = detour(:hidden).thin(between(6, 9), seed, max_swaps: 1000)
  expect puzzle.given == [false, true, false, false] and puzzle.difficulty == 9
}

test "short of its target, a puzzle keeps no group that it could do without" (
  sums: Sums,
  groups: [Role; 12],
  swaps: Level,
  seed: u64,
) {
  lamps = Lamps.new(4, sums.map(sum => Int(sum)))
  facts = lamps.facts(at => :in_group(groups[at]))
  with Solver = lamps {
    given = thin_lamps(between(1000, 2000), facts, seed, u32(swaps)).given
    expect lamps.can_finish(given)
    for clue, is_given in given {
      without = List.filled_by(given.size, at => given[at] and groups[at] != groups[clue])
      if is_given { expect not lamps.can_finish(without) }
    }
  }
}

test "a puzzle that comes on target stays there, and keeps no group that it could do without" (
  solver: Arbitrary,
  ends: [Cost; 2],
  swaps: Level,
  seed: u64,
) {
  target = between(min(ends[0], ends[1]), max(ends[0], ends[1]))
  puzzle = solver.thin(target, seed, u32(swaps))

  asked = Solver.find_rival.calls.map(call => choice_of(call.args.given))
  expect (puzzle.verdict == :on_target) == asked.any(choice => solver.is_on_target(choice, target))
  if puzzle.verdict != :on_target { return }

  printed = choice_of(puzzle.given)
  expect solver.is_on_target(printed, target)
  for group in 0..4 {
    if puzzle.given[group] {
      expect not solver.is_on_target(printed - (1 << group), target)
    }
  }
}
