// Each puzzle that's returned is fair, and its seed repeats it.

import /hints { Technique }
import /solver { Rules, Solver }
import /thinner { Request, thin }
import ./support/fair { expect_fair }
import ./support/lamps { Lamps, Role, Sums, easy, four_lamps, hard, thin_lamps }
import ./support/shorthand { Level, between }

with Solver = four_lamps

test "any puzzle is thinned fairly" (
  sums: Sums,
  roles: [Role; 12],
  easiest: Level,
  width: Level,
  is_hard_allowed: Bool,
  swaps: Level,
  seed: u64,
) {
  lamps = Lamps.new(4, sums.map(sum => Int(sum)))
  facts = lamps.facts(at => match roles[at] {
    5 => :hidden
    6 => :fixed
    7 => :in_group(Int.min_value())
    else => :in_group((at + roles[at]) % 9)
  })

  techniques: List<Technique> = if is_hard_allowed { [hard, easy] } else { [easy] }
  request = Request {
    facts,
    techniques,
    target: between(easiest, easiest + width),
    max_swaps: u32(swaps),
    seed,
  }

  with Solver = lamps {
    puzzle = thin(Rules(0), request) catch problem {
      every_clue = facts.map(fact => fact.clue is not :hidden)
      expect facts[..4].any(fact => fact.clue is :hidden)
      has_rival = lamps.solutions(every_clue).size > 1
      expect problem == if has_rival { :ambiguous(:every_clue) } else { :stuck(:every_clue) }
      return
    }

    expect_fair(lamps, request, puzzle)
    if facts[..4].all(fact => fact.clue is not :hidden) { expect puzzle.verdict != :too_hard }
  }
}

test "a group stays if the solver gives up without it" {
  Solver.find_rival.answer_next(:unique)
  Solver.find_rival.answer_next(:gave_up)
  facts = four_lamps.facts(at => if at == 0 { :in_group(0) } else { :fixed })
  expect thin_lamps(between(each(0, 1), 9), facts).given[0]
}

test "a seed repeats its puzzle, and other seeds give other puzzles" {
  expect thin_lamps(between(3, 3), seed: 5) == thin_lamps(between(3, 3), seed: 5)
  expect [u64(6), 7, 8].any(
    seed => thin_lamps(between(3, 3), seed: seed).given != thin_lamps(between(3, 3), seed: 5).given
  )
}
