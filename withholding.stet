// The words for claims about blanks, taken from NOTES.md and README.md. As in fairness.stet, none
// of this runs, and it calls none of the code that it judges.

import ./facts { Fact }
import ./problem { Problem }

pub spec fn are_valid(blanks: [Int], facts: [Fact]) -> Bool {
  every blank in blanks { 0 <= blank < facts.size and facts[blank].clue is not :fixed }
}

// The problem names the first blank that isn't a fact, or if they all are, one that's fixed.
pub spec fn is_fault_of_blanks(problem: Problem, blanks: [Int], facts: [Fact]) -> Bool {
  stray = blanks.first_where(blank => not 0 <= blank < facts.size)
  match problem {
    :no_such_blank(blank) => stray == blank
    :fixed_blank(blank) => stray is none and blanks.has(blank) and facts.get(blank)?.clue == :fixed
    else => false
  }
}

pub spec fn prints_no_blank(blanks: [Int], given: [Bool]) -> Bool {
  every blank in blanks { given.get(blank) == false }
}

// A clue can still be printed unless its group has a blank.
pub spec fn still_printable(facts: [Fact], blanks: [Int]) -> [Fact] {
  opaque
  facts.map(fact => if is_withheld(fact, facts, blanks) {
    Fact { ..fact, clue: :hidden }
  } else {
    fact
  })
}

pub spec fn keeps_a_clue_back(facts: [Fact], blanks: [Int]) -> Bool {
  opaque
  any fact in facts { is_withheld(fact, facts, blanks) }
}

spec fn is_withheld(fact: Fact, facts: [Fact], blanks: [Int]) -> Bool {
  fact.clue is :in_group(_) and any blank in blanks { facts.get(blank)?.clue == fact.clue }
}
