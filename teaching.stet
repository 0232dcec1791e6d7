// The words for claims about lessons, taken from NOTES.md and README.md. As in fairness.stet, none
// of this runs, and it calls none of the code that it judges.

import ./goal { Goal }
import ./hints { Hint }
import ./lesson { Lesson }

pub spec fn printed(given: [Bool]) -> Int { given.count(is_given => is_given) }

pub spec fn hints_by(technique: Int, hints: [Hint]) -> Int {
  hints.count(hint => hint.deduction.technique == technique)
}

// Only a needed hint counts as practice.
pub spec fn practice_at(technique: Int, hints: [Hint]) -> Int {
  hints.count(hint => hint.deduction.technique == technique and hint.is_needed)
}

pub spec fn meets(lesson: Lesson, given: [Bool], hints: [Hint]) -> Bool {
  (if lesson.clues is some(clues) { clues.least <= printed(given) <= clues.most })
    and every quota in lesson.quotas {
      practice_at(quota.technique, hints) >= quota.hints.least
        and hints_by(quota.technique, hints) <= quota.hints.most
    }
}

pub spec fn is_on_target(goal: Goal, given: [Bool], hints: [Hint], difficulty: Int) -> Bool {
  goal.target.easiest <= difficulty <= goal.target.hardest and meets(goal.lesson, given, hints)
}
