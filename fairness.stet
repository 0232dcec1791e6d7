// The words that the library's claims use, taken from SPEC.md. None of this runs, and it calls none
// of the code that it judges.

import ./facts { Fact }
import ./hints { Hint, Technique, write_hints }
import ./solver { Rules, Solver }
import ./target { Target }

// A member knows this fact after reading the clues and the first `count` hints.
pub spec fn is_known(given: [Bool], hints: [Hint], count: Int, fact: Int) -> Bool {
  0 <= fact < given.size
    and (given[fact]
      or any at, hint in hints { at < count and hint.deduction.conclusions.has(fact) })
}

// These flags are all that a member knows at that point, and nothing more.
pub spec fn is_knowledge(known: [Bool], given: [Bool], hints: [Hint], count: Int) -> Bool {
  known.size == given.size
    and every fact in 0..known.size { known[fact] == is_known(given, hints, count, fact) }
}

// Each hint relies only on the clues and on earlier hints.
pub spec fn never_looks_ahead(given: [Bool], hints: [Hint]) -> Bool {
  every at, hint in hints {
    every fact in hint.deduction.premises { is_known(given, hints, at, fact) }
  }
}

// The solver reported each hint when it had been told of just the clues and the earlier hints.
pub spec fn came_from_solver(rules: Rules, given: [Bool], hints: [Hint]) -> Bool {
  every at, hint in hints {
    any Solver.next_deduction(asked_of, known, offered) returned answer {
      asked_of == rules
        and answer == hint.deduction
        and is_knowledge(known, given, hints, at)
        and offered.has(hint.deduction.technique)
    }
  }
}

// At each hint, the solver had said that every cheaper technique gets nowhere.
pub spec fn uses_cheapest(
  rules: Rules,
  techniques: [Technique],
  given: [Bool],
  hints: [Hint],
) -> Bool {
  every at, hint in hints {
    every technique in techniques {
      if technique.cost < hint.cost {
        any Solver.next_deduction(asked_of, known, offered) returned none {
          asked_of == rules and offered.has(technique.id) and is_knowledge(known, given, hints, at)
        }
      }
    }
  }
}

// The solver found each hint when it had been offered nothing dearer than that hint's cost.
pub spec fn needs_nothing_dearer(techniques: [Technique], given: [Bool], hints: [Hint]) -> Bool {
  every at, hint in hints {
    any Solver.next_deduction(_, known, offered) returned answer {
      answer == hint.deduction
        and is_knowledge(known, given, hints, at)
        and costs_at_most(techniques, offered, hint.cost)
    }
  }
}

pub spec fn costs_at_most(techniques: [Technique], ids: [Int], cost: u32) -> Bool {
  every id in ids {
    any technique in techniques { technique.id == id and technique.cost <= cost }
  }
}

// The solver said that this technique gets nowhere from these facts.
pub spec fn got_nowhere(rules: Rules, known: [Bool], technique: Technique) -> Bool {
  any Solver.next_deduction(asked_of, told, offered) returned none {
    asked_of == rules and told == known and offered.has(technique.id)
  }
}

pub spec fn finishes(facts: [Fact], given: [Bool], hints: [Hint]) -> Bool {
  every at, fact in facts {
    if fact.is_answer { is_known(given, hints, hints.size, at) }
  }
}

// Some of the answer is still unknown when each hint is read.
pub spec fn stops_when_finished(facts: [Fact], given: [Bool], hints: [Hint]) -> Bool {
  every count in 0..hints.size {
    any at, fact in facts { fact.is_answer and not is_known(given, hints, count, at) }
  }
}

// Each hint uses one of these techniques, and has its cost.
pub spec fn only_uses(techniques: [Technique], hints: [Hint]) -> Bool {
  every hint in hints {
    techniques.has(Technique { id: hint.deduction.technique, cost: hint.cost })
  }
}

pub spec fn concludes_real_facts(facts: [Fact], hints: [Hint]) -> Bool {
  every hint in hints {
    every fact in hint.deduction.conclusions { 0 <= fact < facts.size }
  }
}

// A hint is marked just if it's the first to make known a part of the answer, or a premise of a
// needed hint.
pub spec fn marks_what_is_needed(facts: [Fact], given: [Bool], hints: [Hint]) -> Bool {
  opaque
  every at, hint in hints {
    hint.is_needed == any fact in hint.deduction.conclusions {
      not is_known(given, hints, at, fact) and is_wanted(facts, hints, fact)
    }
  }
}

pub spec fn is_wanted(facts: [Fact], hints: [Hint], fact: Int) -> Bool {
  (0 <= fact < facts.size and facts[fact].is_answer)
    or any hint in hints { hint.is_needed and hint.deduction.premises.has(fact) }
}

// A member who skips the hints that aren't needed can follow all the others, and still finishes.
pub spec fn needed_hints_finish(facts: [Fact], given: [Bool], hints: [Hint]) -> Bool {
  opaque
  (every at, hint in hints {
    if hint.is_needed {
      every fact in hint.deduction.premises { is_known_from_needed(given, hints, at, fact) }
    }
  })
    and every at, fact in facts {
      if fact.is_answer { is_known_from_needed(given, hints, hints.size, at) }
    }
}

pub spec fn is_known_from_needed(given: [Bool], hints: [Hint], count: Int, fact: Int) -> Bool {
  given.get(fact) == true or any at, hint in hints {
    at < count and hint.is_needed and hint.deduction.conclusions.has(fact)
  }
}

// The hints are the solver's own way through the puzzle, by the cheapest techniques.
pub spec fn is_sheet(
  rules: Rules,
  facts: [Fact],
  techniques: [Technique],
  given: [Bool],
  hints: [Hint],
) -> Bool {
  finishes(facts, given, hints)
    and stops_when_finished(facts, given, hints)
    and only_uses(techniques, hints)
    and never_looks_ahead(given, hints)
    and came_from_solver(rules, given, hints)
    and uses_cheapest(rules, techniques, given, hints)
    and needs_nothing_dearer(techniques, given, hints)
    and marks_what_is_needed(facts, given, hints)
    and needed_hints_finish(facts, given, hints)
}

// These flags print all that can be printed.
pub spec fn is_every_clue(facts: [Fact], given: [Bool]) -> Bool {
  given.size == facts.size and every at, fact in facts { given[at] == (fact.clue is not :hidden) }
}

// The solver was asked about exactly these clues, and said that they have no rival.
pub spec fn was_called_unique(rules: Rules, given: [Bool]) -> Bool {
  any Solver.find_rival(asked_of, asked) returned answer {
    asked_of == rules and asked == given and answer is :unique
  }
}

// A rival is described by the facts that are false of it. It fits unless one of those is given.
pub spec fn fits(false_facts: [Int], given: [Bool]) -> Bool {
  every fact in false_facts { given.get(fact) != true }
}

// The solver has reported a rival, in answer to any question, that fits these clues.
pub spec fn has_known_rival(given: [Bool]) -> Bool {
  any Solver.find_rival(_, _) returned :rival(false_facts) { fits(false_facts, given) }
}

// No hidden fact is printed, every fixed one is, and no group is split.
pub spec fn respects_groups(facts: [Fact], given: [Bool]) -> Bool {
  given.size == facts.size and every at, fact in facts {
    match fact.clue {
      :hidden => not given[at]
      :fixed => given[at]
      :in_group(_) => every other in 0..facts.size {
        if facts[other].clue == fact.clue { given[other] == given[at] }
      }
    }
  }
}

// The sentence gives the difficulty, the target, and which side of it the puzzle is on. Then come
// any complaints about the lesson.
pub spec fn states_plainly(
  statement: Str,
  difficulty: Int,
  target: Target,
  is_lesson_met: Bool,
  complaints: [u8],
) -> Bool {
  opaque
  asked = "the {target.easiest} to {target.hardest} that was asked for."
  opening = if difficulty < target.easiest {
    "Target missed: difficulty {difficulty} is easier than {asked}"
  } else if difficulty > target.hardest {
    "Target missed: difficulty {difficulty} is harder than {asked}"
  } else if is_lesson_met {
    "Target reached: difficulty {difficulty} is within {asked}"
  } else {
    "Target missed: difficulty {difficulty} is within {asked}"
  }

  statement.bytes == opening.bytes + complaints
}
