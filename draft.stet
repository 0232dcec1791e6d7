// Decides whether a choice of clues makes a fair puzzle. Every puzzle comes through here, so the
// search is free to propose anything.

import ./facts { Fact, given_facts }
import ./fairness
import ./faults
import ./hints { Hint, Ladder, difficulty_of, write_hints }
import ./lesson { count_clues }
import ./memory { Memory }
import ./problem { Problem }
import ./remembering { has_kept_up, is_wrong_answer }
import ./rivals { survives }
import ./solver { Rules, Solver }
import ./teaching

// The puzzle's rules and facts, and the techniques that may be used on it.
pub data Setting { rules: Rules, facts: [Fact], ladder: Ladder }

// A fair puzzle, with the numbers of the groups that it keeps.
pub type Draft {
  pub readonly kept: Set<Int>,
  pub readonly given: List<Bool>,
  pub readonly hints: List<Hint>,
  pub readonly difficulty: Int,
}
  claim @difficulty == @hints.sum(hint => Int(hint.cost))

pub spec fn is_fair(setting: Setting, draft: Draft) -> Bool {
  draft.given == given_facts(setting.facts, draft.kept)
    and fairness.respects_groups(setting.facts, draft.given)
    and fairness.was_called_unique(setting.rules, draft.given)
    and fairness.is_sheet(
      setting.rules, setting.facts, setting.ladder.allowed, draft.given, draft.hints,
    )
}

pub spec fn was_worked_through(draft: Draft) -> Bool {
  any write_hints(_, _, _, given) returned some(hints) {
    given == draft.given and hints == draft.hints
  }
}

pub type Finding = fair(Draft) | ambiguous | undecided | stuck

// Returns none for fewer than `least_clues`. The solvers take most of the time, so they aren't
// asked about those.
pub fn examine(
  setting: Setting,
  edit memory: Memory,
  kept: Set<Int>,
  least_clues: u64,
) -> Finding? {
  claim if succeeds {
    (result is none) == (teaching.printed(given_facts(setting.facts, kept)) < least_clues)
  }

  claim if succeeds {
    every judge(_, _, _, _) returned finding { result is some(same) and identical(same, finding) }
  }

  claim if succeeds and result is some(finding) { is_borne_out(finding, setting, old memory, kept) }
  claim if succeeds { has_kept_up(setting.facts, old memory, memory) }
  claim if succeeds { faults.answers_are_valid() }
  claim if fails problem { is_wrong_answer(problem, setting.facts, old memory) }

  given = given_facts(setting.facts, kept)
  if count_clues(given) < least_clues { return none }
  judge(setting, edit memory, kept, given)
}

// No choice of clues is called fair, or turned down, without a reason.
spec fn is_borne_out(finding: Finding, setting: Setting, before: Memory, kept: Set<Int>) -> Bool {
  clues = given_facts(setting.facts, kept)
  match finding {
    :fair(draft) =>
      is_fair(setting, draft) and was_worked_through(draft) and identical(draft.kept, kept)
    :ambiguous => before.rivals.rules_out(clues)
      or any Solver.find_rival(_, asked) returned :rival(_) { asked == clues }
    :undecided => any Solver.find_rival(_, asked) returned :gave_up { asked == clues }
    :stuck => faults.got_stuck(setting.rules, setting.facts, setting.ladder.allowed, clues)
  }
}

// Asks the solvers about the clues that are `given` when these groups are kept.
pub fn judge(
  setting: Setting,
  edit memory: Memory,
  kept: Set<Int>,
  take given: List<Bool>,
) -> Finding {
  proved require given == given_facts(setting.facts, kept)
  claim if succeeds { is_borne_out(result, setting, old memory, kept) }
  claim if succeeds { has_kept_up(setting.facts, old memory, memory) }
  claim if succeeds { faults.answers_are_valid() }
  claim if fails problem { is_wrong_answer(problem, setting.facts, old memory) }

  if not memory.rivals.survivors(given).is_empty() { return :ambiguous }

  match Solver.find_rival(setting.rules, given) {
    :unique => memory.add_unique(given)
    :gave_up => return :undecided
    :rival(false_facts) => {
      memory.add_rival(defeating_clues(setting.facts, given, false_facts))
      return :ambiguous
    }
  }

  hints = write_hints(setting.rules, setting.facts, setting.ladder, given) else return :stuck
  difficulty = difficulty_of(hints)
  :fair(Draft { kept, given, hints, difficulty })
}

// Checks what the solver said is false of a rival, and returns the part that could be printed.
fn defeating_clues(facts: [Fact], given: [Bool], false_facts: [Int]) -> List<Size> {
  require given.size == facts.size
  proved require fairness.respects_groups(facts, given)
  claim succeeds == faults.is_valid_rival(false_facts, given)
  claim if fails problem { faults.is_fault_of_rival(problem, false_facts, given) }
  claim if succeeds {
    every other: List<Bool> {
      if fairness.respects_groups(facts, other) {
        survives(result, other) == fairness.fits(false_facts, other)
      }
    }
  }

  var clues = List<Size>()
  for fact in false_facts {
    if not 0 <= fact < facts.size { fail Problem.no_such_fact(fact) }
    if given[fact] { fail Problem.rival_breaks_clue(fact) }
    if facts[fact].clue is :in_group(_) { clues.push(fact) }
  }

  clues
}
