// All that was asked for, which is a difficulty and a lesson, and how the search weighs their
// parts.

import ./draft { Draft }
import ./lesson { Lesson }
import ./target { Target, Verdict }

pub data Goal { target: Target, lesson: Lesson }

pub fn Goal.verdict(self, draft: Draft) -> Verdict {
  match @target.verdict(draft.difficulty) {
    :on_target if not @lesson.is_met(draft.given, draft.hints) => :off_lesson
    by_difficulty => by_difficulty
  }
}

pub fn Goal.statement(self, draft: Draft) -> Text {
  @target.statement(draft.difficulty, @lesson.is_met(draft.given, draft.hints))
    + @lesson.unmet_parts(draft.given, draft.hints)
}

// Says whether a change of clues may take one puzzle to another. It may not go past a bound that
// protects the member, or further past it. Once on target, it has to stay there.
pub fn Goal.allows(self, before: Draft, after: Draft) -> Bool {
  if @verdict(before) is :on_target { return @verdict(after) is :on_target }
  @is_as_safe(after, before)
}

// A removal may only cost practice that the lesson wants if it gains ground on a protective bound.
// A swap isn't held to that, so that it can leave a dead end.
pub fn Goal.allows_removal(self, before: Draft, after: Draft) -> Bool {
  @allows(before, after)
    and (@lesson.missing_hints(after.hints) <= @lesson.missing_hints(before.hints)
      or not @is_as_safe(before, after))
}

// Says whether a puzzle is no further past any protective bound than the other is.
fn Goal.is_as_safe(self, draft: Draft, other: Draft) -> Bool {
  @target.allows(other.difficulty, draft.difficulty)
    and @lesson.missing_clues(draft.given) <= @lesson.missing_clues(other.given)
    and @lesson.quotas.all(
      quota => quota.extra_hints(draft.hints) <= quota.extra_hints(other.hints)
    )
}

pub fn Goal.prefers(self, draft: Draft, other: Draft) -> Bool {
  flaws = @flaws(draft)
  other_flaws = @flaws(other)
  if flaws != other_flaws { return flaws < other_flaws }
  @target.prefers(draft.difficulty, other.difficulty)
}

// Counts what's wrong with a puzzle, worst first: the protective bounds that it's past, the needed
// hints that it lacks, and the clues that it has too many of.
fn Goal.flaws(self, draft: Draft) -> (Int, i128, u64) {
  var bounds: Int = @lesson.quotas.count(quota => quota.extra_hints(draft.hints) > 0)
  if draft.difficulty > @target.hardest { bounds += 1 }
  if @lesson.missing_clues(draft.given) > 0 { bounds += 1 }
  (bounds, @lesson.missing_hints(draft.hints), @lesson.extra_clues(draft.given))
}
