// All that was asked for, which is a difficulty and a lesson, and how the search weighs their
// parts.

import ./draft { Draft }
import ./lesson { Lesson }
import ./target { Target, Verdict }

pub data Goal { target: Target, lesson: Lesson }

pub fn Goal.verdict(self, draft: Draft) -> Verdict {
  match @target.verdict(draft.difficulty) {
    :on_target if not @lesson.is_met(draft.given, draft.hints) => :off_lesson
    by_difficulty => by_difficulty
  }
}

pub fn Goal.statement(self, draft: Draft) -> Text {
  @target.statement(draft.difficulty, @lesson.is_met(draft.given, draft.hints))
    + @lesson.unmet_parts(draft.given, draft.hints)
}

// Says whether a change of clues may take one puzzle to another. It may not go past a bound that
// protects the member, or further past it. Once on target, it has to stay there.
pub fn Goal.allows(self, before: Draft, after: Draft) -> Bool {
  if @verdict(before) is :on_target { return @verdict(after) is :on_target }

  @target.allows(before.difficulty, after.difficulty)
    and @lesson.missing_clues(after.given) <= @lesson.missing_clues(before.given)
    and @lesson.quotas.all(
      quota => quota.extra_hints(after.hints) <= quota.extra_hints(before.hints)
    )
}

pub fn Goal.prefers(self, draft: Draft, other: Draft) -> Bool {
  flaws = @flaws(draft)
  other_flaws = @flaws(other)
  if flaws != other_flaws { return flaws < other_flaws }
  @target.prefers(draft.difficulty, other.difficulty)
}

// Counts what's wrong with a puzzle, worst first: the protective bounds that it's past, the needed
// hints that it lacks, and the clues that it has too many of.
fn Goal.flaws(self, draft: Draft) -> (Int, i128, u64) {
  var bounds: Int = @lesson.quotas.count(quota => quota.extra_hints(draft.hints) > 0)
  if draft.difficulty > @target.hardest { bounds += 1 }
  if @lesson.missing_clues(draft.given) > 0 { bounds += 1 }

  lacking = @lesson.quotas.sum(quota => i128(quota.missing_hints(draft.hints)))
  (bounds, lacking, @lesson.extra_clues(draft.given))
}
