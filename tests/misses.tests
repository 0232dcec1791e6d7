// A miss is stated, and falls on the easy side.

import /solver { Solver }
import ./support/lamps { four_facts, four_lamps, thin_lamps }
import ./support/listed { three_cells }
import ./support/shorthand { between, clue_count }

with Solver = four_lamps

test "a target that's out of reach gives a puzzle that's too easy, and says so" {
  puzzle = thin_lamps(between(1000, 2000))
  expect puzzle.verdict == :too_easy and clue_count(puzzle) == 4
  expect puzzle.statement.starts_with("Target missed: difficulty {puzzle.difficulty} is easier")
}

test "a puzzle that's too hard with every clue says so" {
  puzzle =
    thin_lamps(between(0, 5), four_lamps.facts(at => if at < 4 { :hidden } else { :in_group(at) }))
  expect puzzle.verdict == :too_hard and puzzle.difficulty == 13
}

test "a target that falls in a gap is missed on the easy side" {
  puzzle = thin_lamps(between(10, 11), seed: u64(each(0..5)), max_swaps: 300)
  expect puzzle.verdict == :too_easy and puzzle.difficulty == 3
}

test "more swaps never give a worse miss" (seed: u64) {
  misses =
    [u32(0), 3, 30].map(max_swaps => thin_lamps(between(1000, 2000), four_facts, seed, max_swaps))
  expect misses.map(puzzle => puzzle.difficulty).is_sorted()
}

test "a target below 0 is missed with a finished grid" (seed: u64) {
  puzzle = three_cells.thin(between(-5, -1), seed)
  expect puzzle.given == [true, true, true] and puzzle.hints.is_empty()
  expect puzzle.statement
    == "Target missed: difficulty 0 is harder than the -5 to -1 that was asked for."
}
