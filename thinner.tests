import ./facts { Clue, Fact }
import ./lesson { Lesson }
import ./problem { Problem }
import ./solver { Rules, Solver }
import ./tests/support/arbitrary { Arbitrary, Cost, choice_of }
import ./tests/support/fair { expect_fair }
import ./tests/support/lamps {
  Lamps, Role, easy, four_facts, four_lamps, hard, one_sum, thin_lamps, two_sums,
}
import ./tests/support/liar { Liar, Lie, Number }
import ./tests/support/listed {
  Listed, cells, dead_ends, detour, five_cells, shortcut, three_cells,
}
import ./tests/support/shorthand { Level, between, clue_count, clues, quota }

with Solver = four_lamps

test "more swaps never give a worse miss" (seed: u64) {
  misses =
    [u32(0), 3, 30].map(max_swaps => thin_lamps(between(1000, 2000), four_facts, seed, max_swaps))
  expect misses.map(puzzle => puzzle.difficulty).is_sorted()
}

test "a target that falls in a gap is missed on the easy side" {
  puzzle = thin_lamps(between(10, 11), seed: u64(each(0..5)), max_swaps: 300)
  expect puzzle.verdict == :too_easy and puzzle.difficulty == 3
}

test "a target that's out of reach gives a puzzle that's too easy, and says so" {
  puzzle = thin_lamps(between(1000, 2000))
  expect puzzle.verdict == :too_easy and clue_count(puzzle) == 4
  expect puzzle.statement.starts_with("Target missed: difficulty {puzzle.difficulty} is easier")
}

test "a puzzle that's too hard with every clue says so" {
  puzzle =
    thin_lamps(between(0, 5), four_lamps.facts(at => if at < 4 { :hidden } else { :in_group(at) }))
  expect puzzle.verdict == :too_hard and puzzle.difficulty == 13
}

test "a puzzle that's unfair with every clue is refused" {
  expect thin_lamps(
    between(1, 9),
    four_lamps.facts(at => if at < 3 { :fixed } else { :hidden }),
  ) fails :ambiguous(:every_clue)

  facts = four_lamps.facts(at => if at < 4 { :hidden } else { :fixed })
  target = between(1, 9)
  expect thin(Rules(0), Request {
    facts,
    techniques: [easy],
    target,
    max_swaps: 0,
    seed: 1,
  }) fails :stuck(:every_clue)

  Solver.find_rival.answer_next(:gave_up)
  expect thin_lamps(between(1, 9)) fails :undecided(:every_clue)
}

test "an empty target is refused" {
  expect thin_lamps(between(5, 4)) fails :empty_target
  expect explain(:empty_target) == "the target's easiest difficulty is above its hardest"
}

test "a faulty rival is reported" {
  Solver.find_rival.answer_next(:rival([10]))
  expect thin_lamps(between(1, 9)) fails :no_such_fact(10)

  Solver.find_rival.answer_next(:rival([2]))
  expect thin_lamps(between(1, 9)) fails :rival_breaks_clue(2)

  Solver.find_rival.answer_next(:unique)
  Solver.find_rival.answer_next(:rival([]))
  expect thin_lamps(between(1, 9)) fails :contradiction
}

test "a wrong answer in the middle of a search gives a problem or a fair puzzle" (
  lie: Lie,
  honest_answers: Level,
  seed: u64,
) {
  target = between(12, 13)
  request = Request { facts: four_facts, techniques: [easy, hard], target, max_swaps: 5, seed }
  var liar = Liar { lie, honest_answers }
  with Solver = edit liar {
    puzzle = thin(Rules(0), request) catch problem {
      if lie is :gave_up { expect problem == :undecided(:every_clue) }
      if lie is :stuck { expect problem == :technique_was_stuck(one_sum) }
      return
    }

    expect_fair(four_lamps, request, puzzle)
  }
}

test "a rival that fits any clues that were called unique is reported" {
  target = between(12, 13)
  request = Request { facts: four_facts, techniques: [easy, hard], target, max_swaps: 5, seed: 1 }
  false_fact = each(0..10)
  var liar = Liar { lie: :rival([Number(false_fact)]), honest_answers: each(1..10) }
  with Solver = edit liar {
    _ = thin(Rules(0), request) catch problem {
      expect problem == :contradiction or problem == :rival_breaks_clue(false_fact)
      return
    }
  }

  expect liar.honest_answers < 0
  for call in Solver.find_rival.calls {
    if call.result is :unique { expect call.args.given[false_fact] }
  }
}

test "a contradiction is reported at once, however many swaps are allowed" {
  Solver.find_rival.answer_next(:unique)
  Solver.find_rival.answer_next(:rival([]))
  expect thin_lamps(between(1, 9), max_swaps: u32.max_value()) fails :contradiction
}

test "a hint that leads nowhere isn't needed, and nor is one that only leads to it" (seed: u64) {
  puzzle = dead_ends(3).thin(between(0, 10), seed)
  expect puzzle.hints.map(hint => hint.is_needed) == [false, false, true, true]
  expect puzzle.difficulty == 7
}

test "a hint isn't needed for a fact that an earlier one made known" (seed: u64) {
  expect dead_ends(1).thin(between(0, 10), seed).hints.map(hint => hint.is_needed)
    == [true, false, false, true]
}

test "a lesson holds the thinning back" (seed: u64) {
  puzzle = three_cells.thin(between(0, 15), seed, Lesson { clues: clues(2, 3) })
  expect clue_count(puzzle) == 2 and puzzle.verdict == :on_target
  expect puzzle.statement
    == "Target reached: difficulty 5 is within the 0 to 15 that was asked for."

  by_quota = three_cells.thin(between(0, 15), seed, Lesson { quotas: [quota(0, 0, 1)] })
  expect clue_count(by_quota) == 2 and by_quota.statement == puzzle.statement
}

test "thinning goes on until a quota is met" (seed: u64) {
  puzzle = three_cells.thin(between(0, 15), seed, Lesson { quotas: [quota(0, 2, 2)] })
  expect clue_count(puzzle) == 1 and puzzle.verdict == :on_target
  expect puzzle.hints.map(hint => hint.is_needed) == [true, true]
}

test "a quota that's out of reach leaves the puzzle off lesson" (seed: u64) {
  puzzle = three_cells.thin(between(0, 15), seed, Lesson { quotas: [quota(0, 3, 5)] })
  expect clue_count(puzzle) == 1 and puzzle.verdict == :off_lesson
  expect puzzle.statement
    == "Target missed: difficulty 10 is within the 0 to 15 that was asked for."
      + " Too few needed hints by technique 0: 2 (at least 3)."
}

test "no clue goes for the sake of difficulty if there are too few already" (seed: u64) {
  puzzle = three_cells.thin(between(10, 15), seed, Lesson { clues: clues(4, 9) })
  expect clue_count(puzzle) == 3 and puzzle.verdict == :too_easy
  expect puzzle.statement
    == "Target missed: difficulty 0 is easier than the 10 to 15 that was asked for."
      + " Too few clues: 3 (at least 4)."
  expect Solver.next_deduction never called
}

test "a puzzle isn't made too hard for the sake of its lesson" (seed: u64) {
  puzzle =
    three_cells.thin(between(0, 7), seed, Lesson { clues: clues(0, 1), quotas: [quota(0, 2, 2)] })

  expect clue_count(puzzle) == 2 and puzzle.verdict == :off_lesson
  expect puzzle.statement
    == "Target missed: difficulty 5 is within the 0 to 7 that was asked for."
      + " Too many clues: 2 (at most 1). Too few needed hints by technique 0: 1 (at least 2)."
}

test "a range of clues counts facts and not groups, and includes the fixed ones" (seed: u64) {
  target = between(0, 100)
  reached = five_cells.thin(target, seed, Lesson { clues: clues(2, 4) })
  expect clue_count(reached) == 3 and reached.difficulty == 10 and reached.verdict == :on_target

  missed = five_cells.thin(target, seed, Lesson { clues: clues(2, 2) })
  expect clue_count(missed) == 3 and missed.statement.ends_with(" Too many clues: 3 (at most 2).")
}

test "hints that lead nowhere can miss a quota at both ends" (seed: u64) {
  puzzle = dead_ends(3).thin(between(0, 10), seed, Lesson { quotas: [quota(1, 1, 1)] })
  expect puzzle.hints == dead_ends(3).thin(between(0, 10), seed).hints
  expect puzzle.statement
    == "Target missed: difficulty 7 is within the 0 to 10 that was asked for."
      + " Too few needed hints by technique 1: 0 (at least 1)."
      + " Too many hints by technique 1: 2 (at most 1)."
}

// Without A there's no use for technique 1, and once B has gone too, there's nothing left to swap.
test "a clue that could be spared stays if the practice depends on it" (seed: u64) {
  lesson = Lesson { clues: clues(0, 1), quotas: [quota(1, 1, 1)] }
  puzzle = detour(:in_group(0)).thin(between(0, 9), seed, lesson, max_swaps: 1000)
  expect puzzle.given == [true, false, false, false] and puzzle.verdict == :on_target
}

test "a miss isn't made harder for the sake of practice" {
  puzzle = shortcut(10).thin(between(0, 4), u64(each(1..41)), Lesson { quotas: [quota(1, 1, 99)] })
  expect puzzle.given[..2] == [false, true]
  expect puzzle.statement
    == "Target missed: difficulty 5 is harder than the 0 to 4 that was asked for."
      + " Too few needed hints by technique 1: 0 (at least 1)."
}

test "a miss isn't taken further over a quota for the sake of difficulty" {
  (easiest, relation) = each((0, "within"), (8, "easier than"))
  lesson = Lesson { quotas: [quota(1, 0, 0)] }
  puzzle = shortcut(9).thin(between(easiest, 20), u64(each(1..41)), lesson)
  expect puzzle.given[..2] == [false, true]
  expect puzzle.statement
    == "Target missed: difficulty 6 is {relation} the {easiest} to 20 that was asked for."
      + " Too many hints by technique 1: 1 (at most 0)."
}

test "a faulty lesson is refused before any solver is asked" {
  target = between(0, 15)
  expect three_cells.thin(target, 1, Lesson { clues: clues(3, 2) }) fails :empty_clue_range
  expect three_cells.thin(target, 1, Lesson { quotas: [quota(0, 2, 1)] }) fails :empty_quota(0)

  stray = [quota(9, 0, 0)]
  expect three_cells.thin(target, 1, Lesson { quotas: stray }) fails :quota_not_allowed(9)

  twice = [quota(0, 1, 2), quota(0, 1, 2)]
  expect three_cells.thin(target, 1, Lesson { quotas: twice }) fails :repeated_quota(0)
  expect Solver.find_rival never called and Solver.next_deduction never called
}

test "the largest quotas still get as much practice as there can be" {
  most = u64.max_value()
  quotas = [quota(one_sum, most, most), quota(two_sums, most, most)]
  puzzle = thin_lamps(between(0, 100), max_swaps: 100, lesson: Lesson { quotas })
  expect puzzle.hints.count(hint => hint.is_needed) == 4
  expect puzzle.statement.ends_with(" (at least 18446744073709551615).")
}

type Count = u64 where it <= 9
type Uses = u64 where it <= 1

test "a lesson is met if it's come across, and no protective bound is given up for it" (
  solver: Arbitrary,
  ends: [Cost; 2],
  clue_ends: [Count; 2]?,
  uses: Map<Cost, [Uses; 2]>,
  swaps: Level,
  seed: u64,
) {
  target = between(min(ends[0], ends[1]), max(ends[0], ends[1]))
  quotas = uses.map((technique, [a, b]) => quota(technique, min(a, b), max(a, b)))
  lesson = Lesson { clues: clue_ends.map(([a, b]) => clues(min(a, b), max(a, b))), quotas }
  puzzle = solver.thin(target, seed, u32(swaps), lesson)

  printed = choice_of(puzzle.given)
  with_every_clue = solver.standing(15, target, lesson)
  for bound, amount in solver.standing(printed, target, lesson).past {
    expect amount <= with_every_clue.past[bound]
  }

  is_reached = solver.reaches(printed, target, lesson)
  asked = Solver.find_rival.calls.map(call => choice_of(call.args.given))
  expect is_reached == asked.any(choice => solver.reaches(choice, target, lesson))
  expect is_reached == (puzzle.verdict == :on_target)
  expect is_reached == puzzle.statement.starts_with("Target reached")
  for group in 0..4 {
    if is_reached and puzzle.given[group] {
      expect not solver.reaches(printed - (1 << group), target, lesson)
    }
  }
}

test "a lesson that every puzzle meets changes nothing" (easiest: Level, width: Level, seed: u64) {
  lesson = Lesson { clues: clues(0, 10), quotas: [quota(two_sums, 0, 4), quota(one_sum, 0, 4)] }
  expect thin_lamps(between(easiest, easiest + width), four_facts, seed, 10, lesson)
    == thin_lamps(between(easiest, easiest + width), four_facts, seed, 10)
}

test "blanks are worked out, whatever their order and however often they're listed" (seed: u64) {
  puzzle = three_cells.thin(between(10, 15), seed, blanks: [0, 1])
  expect puzzle.given == [false, false, true]
  expect puzzle.hints.map(hint => hint.deduction.conclusions) == [[0], [1]]
  expect puzzle.verdict == :on_target and puzzle.difficulty == 10
  expect three_cells.thin(between(10, 15), seed, blanks: [1, 0, 1]) == puzzle
}

test "a blank isn't printed even if that makes the puzzle too hard" (seed: u64) {
  puzzle = three_cells.thin(between(0, 0), seed, blanks: [1])
  expect puzzle.given == [true, false, true]
  expect puzzle.statement
    == "Target missed: difficulty 5 is harder than the 0 to 0 that was asked for."
}

test "a blank isn't printed even if that leaves too few clues" (seed: u64) {
  puzzle = three_cells.thin(between(0, 15), seed, Lesson { clues: clues(3, 3) }, blanks: [0])
  expect puzzle.given == [false, true, true] and puzzle.verdict == :off_lesson
  expect puzzle.statement
    == "Target missed: difficulty 5 is within the 0 to 15 that was asked for."
      + " Too few clues: 2 (at least 3)."
}

test "a blank that isn't a fact is refused after the lesson, and before any solver is asked" {
  target = between(0, 15)
  expect three_cells.thin(target, 1, blanks: [0, 3, -1]) fails :no_such_blank(3)
  expect three_cells.thin(target, 1, blanks: [-1]) fails :no_such_blank(-1)
  expect three_cells.thin(target, 1, Lesson { clues: clues(3, 2) }, [3]) fails :empty_clue_range
  expect Solver.find_rival never called and Solver.next_deduction never called
}

test "a blank that's a fixed clue is refused, after any that isn't a fact" {
  two_fixed = cells([:in_group(0), :fixed, :fixed])
  target = between(0, 15)
  expect two_fixed.thin(target, 1, blanks: [0, 2, 1]) fails :fixed_blank(2)
  expect two_fixed.thin(target, 1, blanks: [2, 3]) fails :no_such_blank(3)
  expect Solver.find_rival never called and Solver.next_deduction never called
}

test "a blank that's hidden already changes nothing" (easiest: Level, width: Level, seed: u64) {
  target = between(easiest, easiest + width)
  with_fourth = three_cells.with_hidden_fact(is_answer: false)
  expect with_fourth.thin(target, seed, blanks: [3]) == with_fourth.thin(target, seed)
}

// No technique concludes a sum, so the puzzle would be stuck if this one had to be worked out.
test "a blank doesn't become part of the answer" {
  expect thin_lamps(between(0, 0), blanks: [4]).given == four_lamps.flags([0, 1, 2, 3])
}

test "blanks that leave no fair puzzle are refused" {
  expect three_cells.thin(between(0, 15), 1, blanks: [0, 1, 2]) fails :ambiguous(:all_but_blanks)

  // These sums leave no rival, but neither technique can start without a lamp.
  lamps = Lamps.new(4, [0b0111, 0b1011, 0b1101, 0b1110])
  with Solver = lamps {
    expect thin_lamps(between(0, 99), lamps.facts(at => :in_group(at / 4)), blanks: [
      0,
    ]) fails :stuck(:all_but_blanks)
  }
}

// Returns the words that a call is refused with, or none if it gives a puzzle.
fn refusal(call: fn() -> Puzzle fails Problem) -> Text? {
  _ = call() catch problem { return explain(problem) }
  none
}

test "a second solution is said to come with the blanks left out" (seed: u64) {
  expect refusal(() => three_cells.thin(between(10, 15), seed, blanks: [0, 1, 2]))
    == "the puzzle has a second solution even with every clue given but the blanks and their groups"
}

test "a puzzle is said to be stuck or undecided with the blanks left out" (seed: u64) {
  no_technique = Listed { ..three_cells, techniques: [] }
  expect refusal(() => no_technique.thin(between(10, 15), seed, blanks: [0]))
    == "the allowed techniques can't finish the puzzle even with every clue given"
      + " but the blanks and their groups"

  Solver.find_rival.answer_next(:gave_up)
  expect refusal(() => no_technique.thin(between(10, 15), seed, blanks: [0]))
    == "the solver couldn't tell if the puzzle is unique with every clue given"
      + " but the blanks and their groups"
}

test "a refusal doesn't mention a blank that was hidden already" (seed: u64) {
  with_fourth = three_cells.with_hidden_fact(is_answer: true)
  blanks: List<Int> = if each(false, true) { [3] } else { [] }
  target = between(10, 15)
  expect refusal(() => with_fourth.thin(target, seed, blanks: blanks))
    == "the allowed techniques can't finish the puzzle even with every clue given"
}

type FactNumber = Int where 0 <= it < 10
type Blanks = List<FactNumber> where it.size <= 5

test "any blanks are left out of a fair puzzle, unless the other groups can't make one" (
  listed: Blanks,
  groups: [Role; 10],
  easiest: Level,
  width: Level,
  swaps: Level,
  seed: u64,
) {
  facts = four_lamps.facts(at => :in_group(groups[at]))
  blanks = listed.map(blank => Int(blank))
  target = between(easiest, easiest + width)
  request = Request { facts, techniques: [easy, hard], target, max_swaps: u32(swaps), seed, blanks }

  every_clue = groups.map(group => blanks.all(blank => groups[blank] != group))
  puzzle = thin(Rules(0), request) catch problem {
    expect not four_lamps.can_finish(every_clue)
    has_rival = four_lamps.solutions(every_clue).size > 1
    expect problem == if has_rival { :ambiguous(:all_but_blanks) } else { :stuck(:all_but_blanks) }
    return
  }

  expect_fair(four_lamps, request, puzzle)
  expect blanks.all(blank => not puzzle.given[blank])

  repeated = blanks.reversed() + blanks
  expect thin(Rules(0), Request { ..request, blanks: repeated }) == puzzle
}

type Flaw = has_rival | gives_up | gets_stuck

test "a refusal speaks of the clues that the solver was really given" (
  roles: [Clue; 10],
  listed: Blanks,
  flaw: Flaw,
) {
  // The last fact is the answer, and there's no technique to give it.
  facts =
    roles.map(clue => Fact { clue, is_answer: false }) + [Fact { clue: :hidden, is_answer: true }]
  blanks = listed.map(blank => Int(blank)).filter(blank => roles[blank] is not :fixed)
  target = between(0, 9)
  request = Request { facts, techniques: [], target, max_swaps: 0, seed: 1, blanks }
  Solver.find_rival.answer_next(match flaw {
    :has_rival => :rival([10])
    :gives_up => :gave_up
    :gets_stuck => :unique
  })

  words = refusal(() => thin(Rules(0), request)) else panic("it can't be finished")
  given = Solver.find_rival.calls[0].args.given
  if given == facts.map(fact => fact.clue is not :hidden) {
    expect words.ends_with(" with every clue given")
  } else {
    expect words.ends_with(" with every clue given but the blanks and their groups")
  }
}
