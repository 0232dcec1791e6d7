// A solver's wrong answer is reported, if it can be seen. hints.tests has the faulty deductions.

import /solver { Rules, Solver }
import /thinner { Request, thin }
import ./support/fair { expect_fair }
import ./support/lamps { easy, four_facts, four_lamps, hard, one_sum, thin_lamps }
import ./support/liar { Liar, Lie, Number }
import ./support/shorthand { Level, between }

with Solver = four_lamps

test "a faulty rival is reported" {
  Solver.find_rival.answer_next(:rival([10]))
  expect thin_lamps(between(1, 9)) fails :no_such_fact(10)

  Solver.find_rival.answer_next(:rival([2]))
  expect thin_lamps(between(1, 9)) fails :rival_breaks_clue(2)

  Solver.find_rival.answer_next(:unique)
  Solver.find_rival.answer_next(:rival([]))
  expect thin_lamps(between(1, 9)) fails :contradiction
}

test "a contradiction is reported at once, however many swaps are allowed" {
  Solver.find_rival.answer_next(:unique)
  Solver.find_rival.answer_next(:rival([]))
  expect thin_lamps(between(1, 9), max_swaps: u32.max_value()) fails :contradiction
}

test "a rival that fits any clues that were called unique is reported" {
  target = between(12, 13)
  request = Request { facts: four_facts, techniques: [easy, hard], target, max_swaps: 5, seed: 1 }
  false_fact = each(0..10)
  var liar = Liar { lie: :rival([Number(false_fact)]), honest_answers: each(1..10) }
  with Solver = edit liar {
    _ = thin(Rules(0), request) catch problem {
      expect problem == :contradiction or problem == :rival_breaks_clue(false_fact)
      return
    }
  }

  expect liar.honest_answers < 0
  for call in Solver.find_rival.calls {
    if call.result is :unique { expect call.args.given[false_fact] }
  }
}

test "a wrong answer in the middle of a search gives a problem or a fair puzzle" (
  lie: Lie,
  honest_answers: Level,
  seed: u64,
) {
  target = between(12, 13)
  request = Request { facts: four_facts, techniques: [easy, hard], target, max_swaps: 5, seed }
  var liar = Liar { lie, honest_answers }
  with Solver = edit liar {
    puzzle = thin(Rules(0), request) catch problem {
      if lie is :gave_up { expect problem == :undecided(:every_clue) }
      if lie is :stuck { expect problem == :technique_was_stuck(one_sum) }
      return
    }

    expect_fair(four_lamps, request, puzzle)
  }
}
