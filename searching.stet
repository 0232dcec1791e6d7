// The words for claims about what the search did. None of this runs. It's a part of search.stet
// because it speaks of calls to that module's private methods.

part of search

// One of the fair puzzles that the search came across was on target.
pub spec fn came_across_target(goal: Goal) -> Bool {
  any judge(_, _, _, _) returned :fair(draft) { reaches(goal, draft) }
}

pub spec fn needs_every_group(
  rules: Rules,
  facts: [Fact],
  techniques: [Technique],
  goal: Goal,
  given: [Bool],
) -> Bool {
  every at, fact in facts {
    if fact.clue is :in_group(number) and given.get(at) == true {
      has_to_stay(number, rules, facts, techniques, goal, given)
    }
  }
}

// The group was struck out of these very clues, and what was left wasn't a fair puzzle that's on
// target.
spec fn has_to_stay(
  number: Int,
  rules: Rules,
  facts: [Fact],
  techniques: [Technique],
  goal: Goal,
  given: [Bool],
) -> Bool {
  any examine(setting, _, kept, least_clues) returned finding {
    setting.rules == rules
      and setting.facts == facts
      and setting.ladder.allowed == techniques
      and least_clues == teaching.least_clues(goal.lesson)
      and is_all_but(number, facts, given, kept)
      and not (finding is some(:fair(draft)) and reaches(goal, draft))
  }
}

// These are the groups that are printed, except for the one that's struck out.
spec fn is_all_but(struck_out: Int, facts: [Fact], given: [Bool], kept: Set<Int>) -> Bool {
  every at, fact in facts {
    if fact.clue is :in_group(number) {
      kept.has(number) == (given.get(at) == true and number != struck_out)
    }
  }
}

// None of the puzzles that were fully thinned ranks above this one.
pub spec fn is_best_thinned(goal: Goal, best: Standing) -> Bool {
  every Search.remove_clues(_, _, _) returned thinned {
    protection.is_no_worse(best, standing_of(goal, thinned))
  }
}

// This is one of the puzzles that were fully thinned, and none of them is safer.
pub spec fn is_safest_thinned(goal: Goal, given: [Bool], hints: [Hint]) -> Bool {
  any Search.remove_clues(_, _, _) returned chosen {
    chosen.given == given
      and chosen.hints == hints
      and every Search.remove_clues(_, _, _) returned thinned {
        not is_safer(goal, thinned, chosen)
      }
  }
}

// A round of removals ended at this puzzle, and it's fit to return from a search that began at
// `full`.
spec fn is_thinned_from(full: Draft, setting: Setting, goal: Goal, draft: Draft) -> Bool {
  (any Search.remove_clues(_, _, _) returned thinned { identical(thinned, draft) })
    and (identical(draft, full) or is_fair(setting, draft))
    and keeps_to_bounds(goal, full, draft)
    and (if reaches(goal, full) { reaches(goal, draft) })
    and if reaches(goal, draft) {
      needs_every_group(setting.rules, setting.facts, setting.ladder.allowed, goal, draft.given)
    }
}

// The search made this many swaps, or had no clue left to swap.
pub spec fn ran_out_of_swaps(max_swaps: u32) -> Bool {
  Search.swap_clues.calls.size == max_swaps
    or any Search.remove_clues(_, _, _) returned thinned { thinned.kept.is_empty() }
}

// These clues could be printed and aren't too few, and no rival fits them that was known `before`
// or has been reported since.
spec fn is_worth_asking(given: [Bool], facts: [Fact], goal: Goal, before: Memory) -> Bool {
  fairness.respects_groups(facts, given)
    and teaching.printed(given) >= teaching.least_clues(goal.lesson)
    and not before.rivals.rules_out(given)
    and not fairness.has_known_rival(given)
}
