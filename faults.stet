// The words for claims about why a call fails, taken from NOTES.md and from what each Problem says.
// As in fairness.stet, none of this runs, and it calls none of the code that it judges.

import ./facts { Fact }
import ./fairness { got_nowhere, has_known_rival, is_every_clue }
import ./hints { Technique }
import ./problem { Problem }
import ./solver { Deduction, Rules, Solver }

// A rival is only false of facts that exist and weren't given.
pub spec fn is_valid_rival(false_facts: [Int], given: [Bool]) -> Bool {
  every fact in false_facts { given.get(fact) == false }
}

// A deduction goes from known facts to something new, by a technique that was offered.
pub spec fn is_valid_deduction(deduction: Deduction, known: [Bool], offered: [Int]) -> Bool {
  offered.has(deduction.technique)
    and (every fact in deduction.premises { known.get(fact) == true })
    and (every fact in deduction.conclusions { 0 <= fact < known.size })
    and any fact in deduction.conclusions { known.get(fact) == false }
}

// Each answer so far suits the question that was asked.
pub spec fn answers_are_valid() -> Bool {
  (every Solver.find_rival(_, given) returned answer {
    if answer is :rival(false_facts) { is_valid_rival(false_facts, given) }
  })
    and every Solver.next_deduction(_, known, offered) returned answer {
      if answer is some(deduction) { is_valid_deduction(deduction, known, offered) }
    }
}

// The problem is a fault in one answer, and a solver did give such an answer.
pub spec fn is_faulty_answer(problem: Problem) -> Bool {
  (any Solver.find_rival(_, given) returned :rival(false_facts) {
    is_fault_of_rival(problem, false_facts, given)
  })
    or any Solver.next_deduction(_, known, offered) returned some(deduction) {
      is_fault_of_deduction(problem, deduction, known)
        or (problem is :technique_not_offered(id)
          and id == deduction.technique
          and not offered.has(id))
        or (problem is :technique_was_stuck(id)
          and id == deduction.technique
          and was_stuck(id, known))
    }
}

// The solver said that this technique gets nowhere from these facts.
spec fn was_stuck(id: Int, known: [Bool]) -> Bool {
  any Solver.next_deduction(_, told, offered) returned none { told == known and offered.has(id) }
}

pub spec fn is_fault_of_rival(problem: Problem, false_facts: [Int], given: [Bool]) -> Bool {
  match problem {
    :no_such_fact(fact) => false_facts.has(fact) and given.get(fact) is none
    :rival_breaks_clue(fact) => false_facts.has(fact) and given.get(fact) == true
    else => false
  }
}

pub spec fn is_fault_of_deduction(problem: Problem, deduction: Deduction, known: [Bool]) -> Bool {
  match problem {
    :no_such_fact(fact) =>
      (deduction.premises.has(fact) or deduction.conclusions.has(fact)) and known.get(fact) is none
    :unknown_premise(fact) => deduction.premises.has(fact) and known.get(fact) == false
    :nothing_new(id) => id == deduction.technique
      and every fact in deduction.conclusions { known.get(fact) == true }
    else => false
  }
}

// The solver called some clues unique, and also reported a rival that fits them.
pub spec fn is_contradicted() -> Bool {
  any Solver.find_rival(_, given) returned :unique { has_known_rival(given) }
}

// The solver knew the clues and all that it had ever concluded. The puzzle wasn't finished, and it
// said that each technique gets nowhere.
pub spec fn got_stuck(rules: Rules, facts: [Fact], techniques: [Technique], given: [Bool]) -> Bool {
  any known: List<Bool> {
    is_all_that_is_known(known, given)
      and (any at, fact in facts { fact.is_answer and known.get(at) == false })
      and every technique in techniques { got_nowhere(rules, known, technique) }
  }
}

pub spec fn is_all_that_is_known(known: [Bool], given: [Bool]) -> Bool {
  known.size == given.size
    and (every at, is_given in given {
      if is_given { known[at] }
    })
    and every Solver.next_deduction(_, _, _) returned answer {
      if answer is some(deduction) {
        every fact in deduction.conclusions { known.get(fact) == true }
      }
    }
}

pub spec fn got_stuck_with_every_clue(
  rules: Rules,
  facts: [Fact],
  techniques: [Technique],
) -> Bool {
  any given: List<Bool> {
    is_every_clue(facts, given) and got_stuck(rules, facts, techniques, given)
  }
}

// The solvers' answers bear out what this problem says. One that's about the request isn't theirs.
pub spec fn solvers_showed(
  problem: Problem,
  rules: Rules,
  facts: [Fact],
  techniques: [Technique],
) -> Bool {
  match problem {
    :ambiguous(_) => any Solver.find_rival(_, given) returned :rival(_) {
      is_every_clue(facts, given)
    }
    :undecided(_) => any Solver.find_rival(_, given) returned :gave_up {
      is_every_clue(facts, given)
    }
    :stuck(_) => got_stuck_with_every_clue(rules, facts, techniques)
    :contradiction => is_contradicted()
    else => is_faulty_answer(problem)
  }
}

pub spec fn mentions_blanks_just_if(problem: Problem, is_clue_kept_back: Bool) -> Bool {
  match problem {
    :ambiguous(clues) | :undecided(clues) | :stuck(clues) =>
      (clues is :all_but_blanks) == is_clue_kept_back
    else => true
  }
}

// The answers suit their questions and agree with each other, and none says that the puzzle is
// unfair with every clue given. With fewer clues, the solvers are free to give up or get stuck.
pub spec fn solvers_are_sound(rules: Rules, facts: [Fact], techniques: [Technique]) -> Bool {
  answers_are_valid()
    and not is_contradicted()
    and (every Solver.next_deduction(_, known, _) returned answer {
      if answer is some(deduction) { not was_stuck(deduction.technique, known) }
    })
    and not got_stuck_with_every_clue(rules, facts, techniques)
    and every Solver.find_rival(_, given) returned answer {
      if is_every_clue(facts, given) { answer is :unique }
    }
}
