// The solvers aren't asked what would only waste their time.

import /lesson { Lesson }
import /solver { Solver }
import ./support/arbitrary { Arbitrary, Cost, choice_of }
import ./support/lamps { four_lamps, thin_lamps }
import ./support/listed { three_cells }
import ./support/shorthand { between, clue_count, clues }

with Solver = four_lamps

test "the solver isn't asked about clues that a known rival fits" {
  _ = thin_lamps(between(1000, 2000), max_swaps: 100)
  var rivals = List<List<Int>>()
  for call in Solver.find_rival.calls {
    expect rivals.all(false_facts => false_facts.any(fact => call.args.given[fact]))
    if call.result is :rival(false_facts) { rivals.push(false_facts) }
  }

  expect rivals.size > 5
}

test "a choice with too few clues isn't worked through" (seed: u64) {
  puzzle = three_cells.thin(between(10, 15), seed, Lesson { clues: clues(2, 3) })
  expect clue_count(puzzle) == 2
  expect puzzle.statement
    == "Target missed: difficulty 5 is easier than the 10 to 15 that was asked for."
  expect Solver.next_deduction.calls.count(call => call.args.known.count(is_known => is_known) < 2)
    == 0
}

test "thinning asks about no choice twice, and short of the target tries each group once" (
  solver: Arbitrary,
  easiest: Cost,
  seed: u64,
) {
  puzzle = solver.thin(between(easiest, easiest + 1), seed, max_swaps: 0)
  asked = Solver.find_rival.calls.map(call => choice_of(call.args.given))
  expect asked.all(choice => asked.count(other => other == choice) == 1)
  if puzzle.verdict != :on_target { expect asked.size <= 1 + 4 }
}
