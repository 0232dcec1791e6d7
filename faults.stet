// The words for claims about why a call fails, taken from NOTES.md and from what each Problem says.
// As in fairness.stet, none of this runs, and it calls none of the code that it judges.

import ./solver { Deduction, Solver }

// A rival is only false of facts that exist and weren't given.
pub spec fn is_valid_rival(false_facts: [Int], given: [Bool]) -> Bool {
  every fact in false_facts { given.get(fact) == false }
}

// A deduction goes from known facts to something new, by a technique that was offered.
pub spec fn is_valid_deduction(deduction: Deduction, known: [Bool], offered: [Int]) -> Bool {
  offered.has(deduction.technique)
    and (every fact in deduction.premises { known.get(fact) == true })
    and (every fact in deduction.conclusions { 0 <= fact < known.size })
    and any fact in deduction.conclusions { known.get(fact) == false }
}

// Each answer so far suits the question that was asked.
pub spec fn answers_are_valid() -> Bool {
  (every Solver.find_rival(_, given) returned answer {
    if answer is :rival(false_facts) { is_valid_rival(false_facts, given) }
  })
    and every Solver.next_deduction(_, known, offered) returned answer {
      if answer is some(deduction) { is_valid_deduction(deduction, known, offered) }
    }
}
