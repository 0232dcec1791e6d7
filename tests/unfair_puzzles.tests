// A puzzle that's unfair with every clue is refused, in words that say if the blanks kept any back.

import /facts { Clue, Fact }
import /problem { Problem }
import /solver { Rules, Solver }
import /thinner { Puzzle, Request, explain, thin }
import ./support/lamps { Blanks, Lamps, easy, four_lamps, thin_lamps }
import ./support/listed { Listed, three_cells }
import ./support/shorthand { between }

with Solver = four_lamps

// Returns the words that a call is refused with, or none if it gives a puzzle.
fn refusal(call: fn() -> Puzzle fails Problem) -> Text? {
  _ = call() catch problem { return explain(problem) }
  none
}

test "a puzzle that's unfair with every clue is refused" {
  target = between(1, 9)
  three_lamps = four_lamps.facts(at => if at < 3 { :fixed } else { :hidden })
  expect thin_lamps(target, three_lamps) fails :ambiguous(:every_clue)

  only_sums = four_lamps.facts(at => if at < 4 { :hidden } else { :fixed })
  request = Request { facts: only_sums, techniques: [easy], target, max_swaps: 0, seed: 1 }
  expect thin(Rules(0), request) fails :stuck(:every_clue)

  Solver.find_rival.answer_next(:gave_up)
  expect thin_lamps(target) fails :undecided(:every_clue)
}

test "blanks that leave no fair puzzle are refused" {
  expect three_cells.thin(between(0, 15), 1, blanks: [0, 1, 2]) fails :ambiguous(:all_but_blanks)

  // These sums leave no rival, but neither technique can start without a lamp.
  lamps = Lamps.new(4, [0b0111, 0b1011, 0b1101, 0b1110])
  facts = lamps.facts(at => :in_group(at / 4))
  with Solver = lamps {
    expect thin_lamps(between(0, 99), facts, blanks: [0]) fails :stuck(:all_but_blanks)
  }
}

test "a second solution is said to come with the blanks left out" (seed: u64) {
  expect refusal(() => three_cells.thin(between(10, 15), seed, blanks: [0, 1, 2]))
    == "the puzzle has a second solution even with every clue given but the blanks and their groups"
}

test "a puzzle is said to be stuck or undecided with the blanks left out" (seed: u64) {
  no_technique = Listed { ..three_cells, techniques: [] }
  expect refusal(() => no_technique.thin(between(10, 15), seed, blanks: [0]))
    == "the allowed techniques can't finish the puzzle even with every clue given"
      + " but the blanks and their groups"

  Solver.find_rival.answer_next(:gave_up)
  expect refusal(() => no_technique.thin(between(10, 15), seed, blanks: [0]))
    == "the solver couldn't tell if the puzzle is unique with every clue given"
      + " but the blanks and their groups"
}

test "a refusal doesn't mention a blank that was hidden already" (seed: u64) {
  with_fourth = three_cells.with_hidden_fact(is_answer: true)
  blanks: List<Int> = if each(false, true) { [3] } else { [] }
  target = between(10, 15)
  expect refusal(() => with_fourth.thin(target, seed, blanks: blanks))
    == "the allowed techniques can't finish the puzzle even with every clue given"
}

type Flaw = has_rival | gives_up | gets_stuck

test "a refusal speaks of the clues that the solver was really given" (
  roles: [Clue; 10],
  listed: Blanks,
  flaw: Flaw,
) {
  // The last fact is the answer, and there's no technique to give it.
  facts =
    roles.map(clue => Fact { clue, is_answer: false }) + [Fact { clue: :hidden, is_answer: true }]
  blanks = listed.map(blank => Int(blank)).filter(blank => roles[blank] is not :fixed)
  target = between(0, 9)
  request = Request { facts, techniques: [], target, max_swaps: 0, seed: 1, blanks }
  Solver.find_rival.answer_next(match flaw {
    :has_rival => :rival([10])
    :gives_up => :gave_up
    :gets_stuck => :unique
  })

  words = refusal(() => thin(Rules(0), request)) else panic("it can't be finished")
  given = Solver.find_rival.calls[0].args.given
  if given == facts.map(fact => fact.clue is not :hidden) {
    expect words.ends_with(" with every clue given")
  } else {
    expect words.ends_with(" with every clue given but the blanks and their groups")
  }
}
