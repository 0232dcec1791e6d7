// Tells the hints that the answer rests on from those that lead nowhere.

import ./facts { Fact }
import ./fairness {
  concludes_real_facts, marks_what_is_needed, needed_hints_finish, never_looks_ahead, finishes,
}
import ./hints { Hint }

pub fn mark_needed(facts: [Fact], given: [Bool], edit hints: [Hint]) {
  require given.size == facts.size
  proved require never_looks_ahead(given, hints) and concludes_real_facts(facts, hints)
  proved require finishes(facts, given, hints)
  claim marks_what_is_needed(facts, given, hints)
  claim needed_hints_finish(facts, given, hints)
  claim every at, hint in hints {
    hint.deduction == (old hints)[at].deduction and hint.cost == (old hints)[at].cost
  }

  sources = sources_of(given, hints)
  var wanted = facts.map(fact => fact.is_answer)

  // Only a later hint can rely on a hint, so one pass from the end finds them all.
  for at in reverse 0..hints.size {
    edit hint = hints[at]
    hint.is_needed = hint.deduction.conclusions.any(fact => wanted[fact] and sources[fact] == at)
    if hint.is_needed {
      for fact in hint.deduction.premises { wanted[fact] = true }
    }
  }
}

// Returns, for each fact, the position of the hint that first makes it known. A clue has none.
fn sources_of(given: [Bool], hints: [Hint]) -> List<Int?> {
  var sources = List<Int?>.filled(given.size, none)
  for at, hint in hints {
    for fact in hint.deduction.conclusions {
      if not given[fact] and sources[fact] is none { sources[fact] = at }
    }
  }

  sources
}
