// Works through a puzzle as a person would, to write its hints and measure its difficulty.

import ./facts { Fact }
import ./fairness {
  came_from_solver, concludes_real_facts, costs_at_most, finishes, got_nowhere, is_knowledge,
  marks_what_is_needed, needed_hints_finish, needs_nothing_dearer, never_looks_ahead, only_uses,
  stops_when_finished, uses_cheapest,
}
import ./faults
import ./needed { mark_needed }
import ./problem { Problem }
import ./solver { Deduction, Rules, Solver }

// A technique that's allowed. The id is the caller's, and each use adds the cost to the difficulty.
pub data Technique { id: Int, cost: u32 }

// A deduction just as the solver reported it, with the cost of its technique.
pub data Hint {
  deduction: Deduction,
  cost: u32,
  // It's the first to make known a part of the answer, or a premise of a needed hint.
  is_needed: Bool,
}

// The allowed techniques, cheapest first.
pub type Ladder {
  // The techniques as the caller listed them, which is how the claims speak of them.
  pub readonly allowed: ProofOnly<List<Technique>>,
  techniques: List<Technique>,
  ids: List<Int>,
} where ids.size == techniques.size
  claim every technique in @techniques { @allowed.has(technique) }
  claim every technique in @allowed { @techniques.has(technique) }
  claim every at, technique in @techniques { @ids[at] == technique.id }
  claim every later in 0..@techniques.size {
    every earlier in 0..later { @techniques[earlier].cost <= @techniques[later].cost }
  }

pub fn Ladder.new(allowed: [Technique]) -> Ladder {
  claim if succeeds { result.allowed == allowed }
  claim succeeds == allowed.all_distinct(technique => technique.id)
  claim if fails problem {
    problem is :repeated_technique(id) and allowed.count(technique => technique.id == id) > 1
  }

  var seen = Set<Int>()
  for at, technique in allowed {
    invariant every id: Int {
      seen.has(id) == (allowed[..at].count(earlier => earlier.id == id) > 0)
    }

    if not seen.add(technique.id) { fail Problem.repeated_technique(technique.id) }
  }

  techniques = allowed.sorted_by(technique => technique.cost)
  Ladder {
    allowed: proof_only(allowed),
    techniques,
    ids: techniques.map(technique => technique.id),
  }
}

// Returns the steps that finish the puzzle, or none if the techniques get stuck.
pub fn write_hints(rules: Rules, facts: [Fact], ladder: Ladder, given: [Bool]) -> List<Hint>? {
  require given.size == facts.size
  claim if succeeds and result is some(hints) {
    finishes(facts, given, hints)
      and stops_when_finished(facts, given, hints)
      and only_uses(ladder.allowed, hints)
      and never_looks_ahead(given, hints)
      and came_from_solver(rules, given, hints)
      and uses_cheapest(rules, ladder.allowed, given, hints)
      and needs_nothing_dearer(ladder.allowed, given, hints)
      and marks_what_is_needed(facts, given, hints)
      and needed_hints_finish(facts, given, hints)
  }

  claim if succeeds { faults.answers_are_valid() }
  claim if fails problem { faults.is_faulty_answer(problem) }
  claim if succeeds and result is none { faults.got_stuck(rules, facts, ladder.allowed, given) }
  claim before Solver.next_deduction(asked_of, told, offered) {
    asked_of == rules and told.size == facts.size and every id in offered {
      any technique in ladder.allowed { technique.id == id }
    }
  }

  var known = copy given, hints = List<Hint>()
  for at, fact in facts {
    invariant is_knowledge(known, given, hints, hints.size)
    invariant every done in 0..at {
      if facts[done].is_answer { known[done] }
    }

    invariant only_uses(ladder.allowed, hints) and never_looks_ahead(given, hints)
    invariant stops_when_finished(facts, given, hints) and concludes_real_facts(facts, hints)
    invariant came_from_solver(rules, given, hints)
    invariant uses_cheapest(rules, ladder.allowed, given, hints)
    invariant needs_nothing_dearer(ladder.allowed, given, hints)
    invariant faults.answers_are_valid() and faults.is_all_that_is_known(known, given)

    while fact.is_answer and not known[at] {
      decreases known.count(is_known => not is_known)

      hint = try easiest_hint(rules, ladder, known)
      learn(edit known, hint.deduction)
      hints.push(hint)
    }
  }

  mark_needed(facts, given, edit hints)
  hints
}

pub fn difficulty_of(hints: [Hint]) -> Int {
  total = hints.sum(hint => i128(hint.cost))
  Int.of(total) else panic("a sheet has fewer than two billion hints")
}

// A dearer technique is only offered once the cheaper ones are stuck, so a hint's cost doesn't
// depend on which of them the solver tries first.
fn easiest_hint(rules: Rules, ladder: Ladder, known: [Bool]) -> Hint? {
  claim if succeeds and result is some(hint) {
    ladder.allowed.has(Technique { id: hint.deduction.technique, cost: hint.cost })
      and any Solver.next_deduction(asked_of, told, offered) returned answer {
        asked_of == rules
          and told == known
          and answer == hint.deduction
          and offered.has(hint.deduction.technique)
          and costs_at_most(ladder.allowed, offered, hint.cost)
      }
  }

  claim if succeeds {
    every technique in ladder.allowed {
      if result is none or (result is some(hint) and technique.cost < hint.cost) {
        got_nowhere(rules, known, technique)
      }
    }
  }

  claim if succeeds {
    every Solver.next_deduction(_, told, offered) returned answer {
      if answer is some(deduction) {
        told == known
          and offered.has(deduction.technique)
          and result is some(hint)
          and hint.deduction == deduction
      }
    }
  }

  claim if fails problem { faults.is_faulty_answer(problem) }

  for at, dearest in ladder.techniques {
    invariant every technique in ladder.techniques {
      if at == ladder.techniques.size or technique.cost < ladder.techniques[at].cost {
        got_nowhere(rules, known, technique)
      }
    }

    if ladder.techniques.get(at + 1)?.cost == dearest.cost { continue }
    deduction = Solver.next_deduction(rules, known, ladder.ids[..at + 1]) else continue
    used = ladder.techniques[..at + 1].first_where(offered => offered.id == deduction.technique)
      else fail Problem.technique_not_offered(deduction.technique)

    // The step needed something dearer, so its price would make the puzzle look easier than it is.
    if used.cost < dearest.cost { fail Problem.technique_was_stuck(used.id) }
    return Hint { deduction, cost: used.cost, is_needed: false }
  }

  none
}

// Checks a deduction, and marks its conclusions as known.
fn learn(edit known: [Bool], deduction: Deduction) {
  claim if succeeds {
    known.count(is_known => not is_known) < (old known).count(is_known => not is_known)
  }

  claim if succeeds {
    every fact in deduction.premises { (old known).get(fact) == true }
  }

  claim if succeeds {
    every fact in 0..known.size {
      known[fact] == ((old known)[fact] or deduction.conclusions.has(fact))
    }
  }

  claim if succeeds {
    (every fact in deduction.conclusions { 0 <= fact < known.size })
      and any fact in deduction.conclusions { (old known).get(fact) == false }
  }

  claim if fails problem { faults.is_fault_of_deduction(problem, deduction, old known) }

  for fact in deduction.premises {
    is_known = known.get(fact) else fail Problem.no_such_fact(fact)
    if not is_known { fail Problem.unknown_premise(fact) }
  }

  var is_new = false
  for fact in deduction.conclusions {
    is_known = known.get(fact) else fail Problem.no_such_fact(fact)
    if not is_known { is_new = true }
    known[fact] = true
  }

  if not is_new { fail Problem.nothing_new(deduction.technique) }
}
