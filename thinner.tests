import ./facts { Clue, Fact }
import ./lesson { Lesson }
import ./problem { Problem }
import ./solver { Rules, Solver }
import ./tests/support/fair { expect_fair }
import ./tests/support/lamps {
  Lamps, Role, easy, four_facts, four_lamps, hard, one_sum, thin_lamps,
}
import ./tests/support/liar { Liar, Lie, Number }
import ./tests/support/listed { Listed, cells, three_cells }
import ./tests/support/shorthand { Level, between, clues, quota }

with Solver = four_lamps

test "a puzzle that's unfair with every clue is refused" {
  expect thin_lamps(
    between(1, 9),
    four_lamps.facts(at => if at < 3 { :fixed } else { :hidden }),
  ) fails :ambiguous(:every_clue)

  facts = four_lamps.facts(at => if at < 4 { :hidden } else { :fixed })
  target = between(1, 9)
  expect thin(Rules(0), Request {
    facts,
    techniques: [easy],
    target,
    max_swaps: 0,
    seed: 1,
  }) fails :stuck(:every_clue)

  Solver.find_rival.answer_next(:gave_up)
  expect thin_lamps(between(1, 9)) fails :undecided(:every_clue)
}

test "an empty target is refused" {
  expect thin_lamps(between(5, 4)) fails :empty_target
  expect explain(:empty_target) == "the target's easiest difficulty is above its hardest"
}

test "a faulty rival is reported" {
  Solver.find_rival.answer_next(:rival([10]))
  expect thin_lamps(between(1, 9)) fails :no_such_fact(10)

  Solver.find_rival.answer_next(:rival([2]))
  expect thin_lamps(between(1, 9)) fails :rival_breaks_clue(2)

  Solver.find_rival.answer_next(:unique)
  Solver.find_rival.answer_next(:rival([]))
  expect thin_lamps(between(1, 9)) fails :contradiction
}

test "a wrong answer in the middle of a search gives a problem or a fair puzzle" (
  lie: Lie,
  honest_answers: Level,
  seed: u64,
) {
  target = between(12, 13)
  request = Request { facts: four_facts, techniques: [easy, hard], target, max_swaps: 5, seed }
  var liar = Liar { lie, honest_answers }
  with Solver = edit liar {
    puzzle = thin(Rules(0), request) catch problem {
      if lie is :gave_up { expect problem == :undecided(:every_clue) }
      if lie is :stuck { expect problem == :technique_was_stuck(one_sum) }
      return
    }

    expect_fair(four_lamps, request, puzzle)
  }
}

test "a rival that fits any clues that were called unique is reported" {
  target = between(12, 13)
  request = Request { facts: four_facts, techniques: [easy, hard], target, max_swaps: 5, seed: 1 }
  false_fact = each(0..10)
  var liar = Liar { lie: :rival([Number(false_fact)]), honest_answers: each(1..10) }
  with Solver = edit liar {
    _ = thin(Rules(0), request) catch problem {
      expect problem == :contradiction or problem == :rival_breaks_clue(false_fact)
      return
    }
  }

  expect liar.honest_answers < 0
  for call in Solver.find_rival.calls {
    if call.result is :unique { expect call.args.given[false_fact] }
  }
}

test "a contradiction is reported at once, however many swaps are allowed" {
  Solver.find_rival.answer_next(:unique)
  Solver.find_rival.answer_next(:rival([]))
  expect thin_lamps(between(1, 9), max_swaps: u32.max_value()) fails :contradiction
}

test "a faulty lesson is refused before any solver is asked" {
  target = between(0, 15)
  expect three_cells.thin(target, 1, Lesson { clues: clues(3, 2) }) fails :empty_clue_range
  expect three_cells.thin(target, 1, Lesson { quotas: [quota(0, 2, 1)] }) fails :empty_quota(0)

  stray = [quota(9, 0, 0)]
  expect three_cells.thin(target, 1, Lesson { quotas: stray }) fails :quota_not_allowed(9)

  twice = [quota(0, 1, 2), quota(0, 1, 2)]
  expect three_cells.thin(target, 1, Lesson { quotas: twice }) fails :repeated_quota(0)
  expect Solver.find_rival never called and Solver.next_deduction never called
}

test "blanks are worked out, whatever their order and however often they're listed" (seed: u64) {
  puzzle = three_cells.thin(between(10, 15), seed, blanks: [0, 1])
  expect puzzle.given == [false, false, true]
  expect puzzle.hints.map(hint => hint.deduction.conclusions) == [[0], [1]]
  expect puzzle.verdict == :on_target and puzzle.difficulty == 10
  expect three_cells.thin(between(10, 15), seed, blanks: [1, 0, 1]) == puzzle
}

test "a blank isn't printed even if that makes the puzzle too hard" (seed: u64) {
  puzzle = three_cells.thin(between(0, 0), seed, blanks: [1])
  expect puzzle.given == [true, false, true]
  expect puzzle.statement
    == "Target missed: difficulty 5 is harder than the 0 to 0 that was asked for."
}

test "a blank isn't printed even if that leaves too few clues" (seed: u64) {
  puzzle = three_cells.thin(between(0, 15), seed, Lesson { clues: clues(3, 3) }, blanks: [0])
  expect puzzle.given == [false, true, true] and puzzle.verdict == :off_lesson
  expect puzzle.statement
    == "Target missed: difficulty 5 is within the 0 to 15 that was asked for."
      + " Too few clues: 2 (at least 3)."
}

test "a blank that isn't a fact is refused after the lesson, and before any solver is asked" {
  target = between(0, 15)
  expect three_cells.thin(target, 1, blanks: [0, 3, -1]) fails :no_such_blank(3)
  expect three_cells.thin(target, 1, blanks: [-1]) fails :no_such_blank(-1)
  expect three_cells.thin(target, 1, Lesson { clues: clues(3, 2) }, [3]) fails :empty_clue_range
  expect Solver.find_rival never called and Solver.next_deduction never called
}

test "a blank that's a fixed clue is refused, after any that isn't a fact" {
  two_fixed = cells([:in_group(0), :fixed, :fixed])
  target = between(0, 15)
  expect two_fixed.thin(target, 1, blanks: [0, 2, 1]) fails :fixed_blank(2)
  expect two_fixed.thin(target, 1, blanks: [2, 3]) fails :no_such_blank(3)
  expect Solver.find_rival never called and Solver.next_deduction never called
}

test "a blank that's hidden already changes nothing" (easiest: Level, width: Level, seed: u64) {
  target = between(easiest, easiest + width)
  with_fourth = three_cells.with_hidden_fact(is_answer: false)
  expect with_fourth.thin(target, seed, blanks: [3]) == with_fourth.thin(target, seed)
}

// No technique concludes a sum, so the puzzle would be stuck if this one had to be worked out.
test "a blank doesn't become part of the answer" {
  expect thin_lamps(between(0, 0), blanks: [4]).given == four_lamps.flags([0, 1, 2, 3])
}

test "blanks that leave no fair puzzle are refused" {
  expect three_cells.thin(between(0, 15), 1, blanks: [0, 1, 2]) fails :ambiguous(:all_but_blanks)

  // These sums leave no rival, but neither technique can start without a lamp.
  lamps = Lamps.new(4, [0b0111, 0b1011, 0b1101, 0b1110])
  with Solver = lamps {
    expect thin_lamps(between(0, 99), lamps.facts(at => :in_group(at / 4)), blanks: [
      0,
    ]) fails :stuck(:all_but_blanks)
  }
}

// Returns the words that a call is refused with, or none if it gives a puzzle.
fn refusal(call: fn() -> Puzzle fails Problem) -> Text? {
  _ = call() catch problem { return explain(problem) }
  none
}

test "a second solution is said to come with the blanks left out" (seed: u64) {
  expect refusal(() => three_cells.thin(between(10, 15), seed, blanks: [0, 1, 2]))
    == "the puzzle has a second solution even with every clue given but the blanks and their groups"
}

test "a puzzle is said to be stuck or undecided with the blanks left out" (seed: u64) {
  no_technique = Listed { ..three_cells, techniques: [] }
  expect refusal(() => no_technique.thin(between(10, 15), seed, blanks: [0]))
    == "the allowed techniques can't finish the puzzle even with every clue given"
      + " but the blanks and their groups"

  Solver.find_rival.answer_next(:gave_up)
  expect refusal(() => no_technique.thin(between(10, 15), seed, blanks: [0]))
    == "the solver couldn't tell if the puzzle is unique with every clue given"
      + " but the blanks and their groups"
}

test "a refusal doesn't mention a blank that was hidden already" (seed: u64) {
  with_fourth = three_cells.with_hidden_fact(is_answer: true)
  blanks: List<Int> = if each(false, true) { [3] } else { [] }
  target = between(10, 15)
  expect refusal(() => with_fourth.thin(target, seed, blanks: blanks))
    == "the allowed techniques can't finish the puzzle even with every clue given"
}

type FactNumber = Int where 0 <= it < 10
type Blanks = List<FactNumber> where it.size <= 5

test "any blanks are left out of a fair puzzle, unless the other groups can't make one" (
  listed: Blanks,
  groups: [Role; 10],
  easiest: Level,
  width: Level,
  swaps: Level,
  seed: u64,
) {
  facts = four_lamps.facts(at => :in_group(groups[at]))
  blanks = listed.map(blank => Int(blank))
  target = between(easiest, easiest + width)
  request = Request { facts, techniques: [easy, hard], target, max_swaps: u32(swaps), seed, blanks }

  every_clue = groups.map(group => blanks.all(blank => groups[blank] != group))
  puzzle = thin(Rules(0), request) catch problem {
    expect not four_lamps.can_finish(every_clue)
    has_rival = four_lamps.solutions(every_clue).size > 1
    expect problem == if has_rival { :ambiguous(:all_but_blanks) } else { :stuck(:all_but_blanks) }
    return
  }

  expect_fair(four_lamps, request, puzzle)
  expect blanks.all(blank => not puzzle.given[blank])

  repeated = blanks.reversed() + blanks
  expect thin(Rules(0), Request { ..request, blanks: repeated }) == puzzle
}

type Flaw = has_rival | gives_up | gets_stuck

test "a refusal speaks of the clues that the solver was really given" (
  roles: [Clue; 10],
  listed: Blanks,
  flaw: Flaw,
) {
  // The last fact is the answer, and there's no technique to give it.
  facts =
    roles.map(clue => Fact { clue, is_answer: false }) + [Fact { clue: :hidden, is_answer: true }]
  blanks = listed.map(blank => Int(blank)).filter(blank => roles[blank] is not :fixed)
  target = between(0, 9)
  request = Request { facts, techniques: [], target, max_swaps: 0, seed: 1, blanks }
  Solver.find_rival.answer_next(match flaw {
    :has_rival => :rival([10])
    :gives_up => :gave_up
    :gets_stuck => :unique
  })

  words = refusal(() => thin(Rules(0), request)) else panic("it can't be finished")
  given = Solver.find_rival.calls[0].args.given
  if given == facts.map(fact => fact.clue is not :hidden) {
    expect words.ends_with(" with every clue given")
  } else {
    expect words.ends_with(" with every clue given but the blanks and their groups")
  }
}
