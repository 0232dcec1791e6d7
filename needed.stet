// Tells the hints that the answer rests on from those that lead nowhere.

import ./facts { Fact }
import ./fairness {
  concludes_real_facts, is_known, is_wanted, marks_what_is_needed, needed_hints_finish,
  never_looks_ahead, finishes,
}
import ./hints { Hint }

pub fn mark_needed(facts: [Fact], given: [Bool], edit hints: [Hint]) {
  require given.size == facts.size
  proved require never_looks_ahead(given, hints) and concludes_real_facts(facts, hints)
  proved require finishes(facts, given, hints)
  claim marks_what_is_needed(facts, given, hints)
  claim needed_hints_finish(facts, given, hints)
  claim every at, hint in hints {
    hint.deduction == (old hints)[at].deduction and hint.cost == (old hints)[at].cost
  }

  sources = sources_of(given, hints)
  var wanted = facts.map(fact => fact.is_answer)

  // Only a later hint can rely on a hint, so one pass from the end finds them all.
  for at in reverse 0..hints.size {
    invariant wanted.size == facts.size and every fact in 0..facts.size {
      wanted[fact]
        == (facts[fact].is_answer or any later in at..hints.size {
          hints[later].is_needed and hints[later].deduction.premises.has(fact)
        })
    }

    invariant every later in at..hints.size {
      hints[later].is_needed
        == any fact in 0..facts.size { wanted[fact] and sources[fact] == later }
    }

    deduction = hints[at].deduction
    is_needed = deduction.conclusions.any(fact => wanted[fact] and sources[fact] == at)
    prove is_needed == any fact in 0..facts.size { wanted[fact] and sources[fact] == at }

    if is_needed { set_flags(edit wanted, deduction.premises) }
    hints[at].is_needed = is_needed
  }

  prove every fact in 0..facts.size { wanted[fact] == is_wanted(facts, hints, fact) }
  prove are_sources(sources, given, hints, hints.size)
}

fn set_flags(edit flags: [Bool], facts: [Int]) {
  proved require every fact in facts { 0 <= fact < flags.size }
  claim every fact in 0..flags.size { flags[fact] == ((old flags)[fact] or facts.has(fact)) }

  for fact in facts { flags[fact] = true }
}

// Each fact has the first of the `count` hints that makes it known, if there is one.
spec fn are_sources(sources: [Int?], given: [Bool], hints: [Hint], count: Int) -> Bool {
  sources.size == given.size and every fact in 0..given.size {
    if sources[fact] is some(at) {
      0 <= at < hints.size
        and at < count
        and hints[at].deduction.conclusions.has(fact)
        and not is_known(given, hints, at, fact)
    } else {
      given[fact] or not is_known(given, hints, count, fact)
    }
  }
}

// Returns, for each fact, the position of the hint that first makes it known. A clue has none.
fn sources_of(given: [Bool], hints: [Hint]) -> List<Int?> {
  proved require every hint in hints {
    every fact in hint.deduction.conclusions { 0 <= fact < given.size }
  }

  claim are_sources(result, given, hints, hints.size)

  var sources = List<Int?>.filled(given.size, none)
  for at, hint in hints {
    invariant are_sources(sources, given, hints, at)

    spec before = sources
    for done, fact in hint.deduction.conclusions {
      invariant sources.size == before.size and every other in 0..sources.size {
        if not given[other]
            and before[other] is none
            and hint.deduction.conclusions[..done].has(other) {
          sources[other] == at
        } else {
          sources[other] == before[other]
        }
      }

      if not given[fact] and sources[fact] is none { sources[fact] = at }
    }
  }

  sources
}
