// A solver that passes questions on to the honest one, except for one.

import /solver { Deduction, Rules, Solver, Uniqueness }

// These answers are arbitrary, but their numbers are often those of real facts and techniques.
pub type Number = Int where -1 <= it <= 10
pub type Numbers = List<Number> where it.size <= 3
pub type Lie = rival(Numbers) | gave_up | deduction(Number, Numbers, Numbers) | stuck

pub data Liar { lie: Lie, honest_answers: Int }

fn Liar.is_due(edit self) -> Bool {
  @honest_answers -= 1
  @honest_answers == -1
}

fn ints(numbers: Numbers) -> List<Int> { numbers.map(number => Int(number)) }

pub Liar is Solver {
  fn find_rival(edit self, rules: Rules, given: [Bool]) -> Uniqueness {
    if copy @lie is :rival(false_facts) and @is_due() { return :rival(ints(false_facts)) }
    if @lie is :gave_up and @is_due() { return :gave_up }
    Solver.find_rival(rules, given)
  }

  fn next_deduction(edit self, rules: Rules, known: [Bool], techniques: [Int]) -> Deduction? {
    if copy @lie is :deduction(technique, premises, conclusions) and @is_due() {
      return Deduction { technique, premises: ints(premises), conclusions: ints(conclusions) }
    }

    if @lie is :stuck and @is_due() { return none }
    Solver.next_deduction(rules, known, techniques)
  }
}
