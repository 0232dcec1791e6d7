// The words for claims about the bounds that protect the member, and about how misses rank, taken
// from NOTES.md and README.md. As in fairness.stet, none of this runs, and it calls none of the
// code that it judges.

import ./facts { Fact }
import ./fairness { is_every_clue, is_sheet }
import ./goal { Goal }
import ./hints { Hint, Technique, write_hints }
import ./solver { Rules }
import ./teaching { hints_by, practice_at, printed }

// The puzzle is only past a protective bound if the other is at least as far past it. The bounds
// are the hardest difficulty, the least clues and each quota's most.
pub spec fn is_no_further_past(
  goal: Goal,
  given: [Bool],
  hints: [Hint],
  other_given: [Bool],
  other_hints: [Hint],
) -> Bool {
  opaque
  total_cost(hints) <= max(goal.target.hardest, total_cost(other_hints))
    and (if goal.lesson.clues is some(clues) and printed(given) < clues.least {
      printed(other_given) <= printed(given)
    })
    and every quota in goal.lesson.quotas {
      if hints_by(quota.technique, hints) > quota.hints.most {
        hints_by(quota.technique, other_hints) >= hints_by(quota.technique, hints)
      }
    }
}

spec fn total_cost(hints: [Hint]) -> Int { hints.sum(hint => Int(hint.cost)) }

// The puzzle was worked through with every clue given, and was then at least as far past each
// protective bound.
pub spec fn is_as_far_past_with_every_clue(
  rules: Rules,
  facts: [Fact],
  techniques: [Technique],
  goal: Goal,
  given: [Bool],
  hints: [Hint],
) -> Bool {
  any write_hints(_, _, _, full) returned some(full_hints) {
    is_every_clue(facts, full)
      and is_sheet(rules, facts, techniques, full, full_hints)
      and is_no_further_past(goal, given, hints, full, full_hints)
  }
}

// What one miss is compared with another by.
pub spec data Standing {
  bounds_passed: Int,
  above_hardest: Int,
  hints_too_many: Int,
  hints_lacking: Int,
  clues_too_many: Int,
  difficulty: Int,
}

pub spec fn standing(goal: Goal, given: [Bool], hints: [Hint], difficulty: Int) -> Standing {
  opaque
  quotas = goal.lesson.quotas
  has_too_few = goal.lesson.clues is some(clues) and printed(given) < clues.least
  Standing {
    bounds_passed: quotas.count(quota => hints_by(quota.technique, hints) > quota.hints.most)
      + (if difficulty > goal.target.hardest { 1 } else { 0 })
      + (if has_too_few { 1 } else { 0 }),
    above_hardest: max(difficulty - goal.target.hardest, 0),
    hints_too_many: quotas.sum(
      quota => max(hints_by(quota.technique, hints) - quota.hints.most, 0)
    ),
    hints_lacking: quotas.sum(
      quota => max(quota.hints.least - practice_at(quota.technique, hints), 0)
    ),
    clues_too_many: if goal.lesson.clues is some(clues) {
      max(printed(given) - clues.most, 0)
    } else {
      0
    },
    difficulty,
  }
}

// The last tie goes to the harder puzzle. It never decides between two that are too hard.
pub spec fn is_no_worse(one: Standing, other: Standing) -> Bool {
  if one.bounds_passed != other.bounds_passed { return one.bounds_passed < other.bounds_passed }
  if one.above_hardest != other.above_hardest { return one.above_hardest < other.above_hardest }
  if one.hints_too_many != other.hints_too_many { return one.hints_too_many < other.hints_too_many }
  if one.hints_lacking != other.hints_lacking { return one.hints_lacking < other.hints_lacking }
  if one.clues_too_many != other.clues_too_many { return one.clues_too_many < other.clues_too_many }
  one.difficulty >= other.difficulty
}
