import ./solver { Uniqueness }
import ./tests/support/lamps { Lamps, easy, hard, one_sum, two_sums }

// Facts 0 to 2 are the lamps, and 3 to 5 are these sums.
const puzzle = Lamps.new(3, [0b011, 0b111, 0b110])

with Solver = puzzle

fn hints_from(given: [Int], allowed: [Technique]) -> List<Hint>? {
  write_hints(Rules(0), puzzle.facts(_ => :hidden), Ladder(allowed), puzzle.flags(given))
}

test "a harder technique is used only where the easier one is stuck" {
  hints = hints_from([3, 4, 5], [hard, easy]) else panic("stuck")
  expect hints.map(hint => hint.deduction) == [
    Deduction { technique: two_sums, premises: [3, 4], conclusions: [2] },
    Deduction { technique: one_sum, premises: [5, 2], conclusions: [1] },
    Deduction { technique: one_sum, premises: [3, 1], conclusions: [0] },
  ]
  expect difficulty_of(hints) == 12
}

test "techniques of one cost are offered together, along with the cheaper ones" {
  _ = hints_from([3, 4, 5], [Technique { id: 7, cost: 10 }, hard, easy])
  expect Solver.next_deduction.calls[0].args.techniques == [one_sum]
  expect Solver.next_deduction.calls[1].args.techniques == [one_sum, 7, two_sums]
}

test "there are no hints for a puzzle that needs a technique that isn't allowed" {
  expect hints_from([3, 4, 5], [easy]) is none
  expect hints_from([0, 3, 5], []) is none
}

test "a finished puzzle needs no hints" {
  expect hints_from([0, 1, 2], []) is some(hints) and hints.is_empty()
}

test "a technique can't be listed twice" {
  expect Ladder([easy, hard, Technique { id: one_sum, cost: 5 }]) fails :repeated_technique(1)
}

fn hints_after(technique: Int, premises: [Int], conclusions: [Int]) -> List<Hint>? {
  Solver.next_deduction.answer_next(Deduction { technique, premises, conclusions })
  hints_from([0, 3, 5], [easy, hard])
}

test "a faulty deduction is reported" {
  expect hints_after(two_sums, [0, 3], [1]) fails :technique_not_offered(2)
  expect hints_after(one_sum, [0, 4], [1]) fails :unknown_premise(4)
  expect hints_after(one_sum, [1], [1]) fails :unknown_premise(1)
  expect hints_after(one_sum, [-1], [1]) fails :no_such_fact(-1)
  expect hints_after(one_sum, [0, 3], [1, 6]) fails :no_such_fact(6)
  expect hints_after(one_sum, [3], [0]) fails :nothing_new(1)
  expect hints_after(one_sum, [3], []) fails :nothing_new(1)
}

test "a deduction may conclude several facts, even if some were known" {
  expect hints_after(one_sum, [0, 3, 5], [0, 1, 2]) is some(hints) and hints.size == 1
}

test "a hint isn't needed for repeating a clue, whether that's an answer or a premise" {
  repeat = Deduction { technique: one_sum, premises: [], conclusions: [each(0, 3), 5] }
  Solver.next_deduction.answer_next(repeat)
  hints = hints_from([0, 3, 4], [easy]) else panic("stuck")
  expect hints[1].deduction.premises == [3, 0]
  expect hints.map(hint => hint.is_needed) == [false, true, true]
}

// Needs the hard technique, but puts that step down to the easy one.
type Mislabeler {}

Mislabeler is Solver {
  fn find_rival(self, rules: Rules, given: [Bool]) -> Uniqueness { Solver.find_rival(rules, given) }

  fn next_deduction(self, rules: Rules, known: [Bool], techniques: [Int]) -> Deduction? {
    Deduction { ..try Solver.next_deduction(rules, known, techniques), technique: one_sum }
  }
}

test "a hard step can't be passed off as one by a technique that was stuck" {
  with Solver = Mislabeler {} {
    expect hints_from([3, 4, 5], [easy, hard]) fails :technique_was_stuck(1)
  }
}
