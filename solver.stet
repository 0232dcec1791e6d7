// What the library asks of its caller, who alone knows the puzzle's rules and its solution.
//
// The two sides talk about facts, which are numbered from 0. A fact is anything that's true of the
// solution, such as "row 1 begins with a 5", "it doesn't begin with a 7" or "Ann is ahead of Bo".

// The caller's own pointer to the puzzle, which is passed back with each question.
pub foreign type Rules

pub type Uniqueness =
  // The solution is the only one that fits the given facts.
  | unique
  // Another solution fits them. This lists the facts that are false of it.
  | rival(List<Int>)
  // The solver couldn't tell, so these clues won't be used.
  | gave_up

// One step of reasoning, by which the conclusions follow from the premises. Both are lists of
// facts.
pub data Deduction {
  technique: Int,
  premises: List<Int>,
  conclusions: List<Int>,
  // Anything that helps the caller to word the hint, such as a row. The library only keeps it.
  detail: Int = 0,
}

// In both questions, there's one flag for each fact.
pub port Solver {
  // Looks for a second solution that fits the given facts.
  find_rival(rules: Rules, given: [Bool]) readonly -> Uniqueness

  // Returns a deduction of something new from the known facts, by one of these techniques, or none
  // if they get no further. The cheaper ones among them are those that have just got no further.
  next_deduction(rules: Rules, known: [Bool], techniques: [Int]) readonly -> Deduction?
}
