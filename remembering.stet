// The words for claims that the memory holds what the solver has said. None of this runs.

import ./facts { Fact }
import ./fairness
import ./faults
import ./memory { Memory }
import ./problem { Problem }
import ./rivals { Rivals }
import ./solver { Solver }

// The memory has gained just what the solver has said since `before`.
pub spec fn has_kept_up(facts: [Fact], before: Memory, memory: Memory) -> Bool {
  has_new_rivals(facts, before.rivals, memory.rivals) and has_new_choices(facts, before, memory)
}

spec fn has_new_rivals(facts: [Fact], before: Rivals, rivals: Rivals) -> Bool {
  every given: List<Bool> {
    if fairness.respects_groups(facts, given) {
      rivals.rules_out(given) == (before.rules_out(given) or fairness.has_known_rival(given))
    }
  }
}

spec fn has_new_choices(facts: [Fact], before: Memory, memory: Memory) -> Bool {
  keeps_old = every given in before.called_unique { memory.called_unique.has(given) }
  has_new = every Solver.find_rival(_, given) returned answer {
    if answer is :unique {
      memory.called_unique.has(given) and fairness.respects_groups(facts, given)
    }
  }

  has_no_other = every given in memory.called_unique {
    before.called_unique.has(given)
      or any Solver.find_rival(_, asked) returned :unique { asked == given }
  }

  keeps_old and has_new and has_no_other
}

// The memory has every rival so far, and every choice of clues that was called unique.
pub spec fn remembers_everything(facts: [Fact], memory: Memory) -> Bool {
  (every given: List<Bool> {
    if fairness.respects_groups(facts, given) and fairness.has_known_rival(given) {
      memory.rivals.rules_out(given)
    }
  })
    and every Solver.find_rival(_, given) returned answer {
      if answer is :unique {
        memory.called_unique.has(given) and fairness.respects_groups(facts, given)
      }
    }
}

// The problem is a fault in one answer, or else a rival fits clues that were called unique, either
// since `before` or in it.
pub spec fn is_wrong_answer(problem: Problem, facts: [Fact], before: Memory) -> Bool {
  match problem {
    :contradiction => faults.is_contradicted() or any given in before.called_unique {
      if fairness.respects_groups(facts, given) { fairness.has_known_rival(given) }
    }
    else => faults.is_faulty_answer(problem)
  }
}
