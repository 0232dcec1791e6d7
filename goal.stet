// All that was asked for, which is a difficulty and a lesson, and how the search weighs their
// parts.

import ./draft { Draft }
import ./facts { Fact }
import ./fairness
import ./lesson { Lesson }
import ./protection { Standing }
import ./target { Target, Verdict }
import ./teaching

pub data Goal { target: Target, lesson: Lesson }

pub spec fn reaches(goal: Goal, draft: Draft) -> Bool {
  teaching.is_on_target(goal, draft.given, draft.hints, draft.difficulty)
}

pub spec fn standing_of(goal: Goal, draft: Draft) -> Standing {
  protection.standing(goal, draft.given, draft.hints, draft.difficulty)
}

// The change takes the puzzle past no bound that protects the member, and no further past any.
pub spec fn keeps_to_bounds(goal: Goal, before: Draft, after: Draft) -> Bool {
  protection.is_no_further_past(goal, after.given, after.hints, before.given, before.hints)
}

// One puzzle is less far past some protective bound than the other, and no further past any.
pub spec fn is_safer(goal: Goal, one: Draft, other: Draft) -> Bool {
  opaque
  keeps_to_bounds(goal, other, one) and not keeps_to_bounds(goal, one, other)
}

// The ranking needn't say how far a puzzle is under the least clues. One that keeps to the bounds
// is only under if it has every clue, and then no other has more.
pub proof fn safer_ranks_higher(goal: Goal, facts: [Fact], full: Draft, chosen: Draft) {
  require fairness.is_every_clue(facts, full.given), keeps_to_bounds(goal, full, chosen)
  claim every other: Draft {
    if fairness.respects_groups(facts, other.given) and is_safer(goal, other, chosen) {
      not protection.is_no_worse(standing_of(goal, chosen), standing_of(goal, other))
    }
  } by {
    // No choice has more clues than the full one.
    teaching.every_clue_is_the_most(facts, full.given, other.given)
  }
}

pub fn Goal.verdict(self, draft: Draft) -> Verdict {
  claim (result is :on_target) == reaches(self, draft)
  claim (result is :too_easy)
    == (draft.difficulty < @target.easiest and draft.difficulty <= @target.hardest)
  claim (result is :too_hard) == (draft.difficulty > @target.hardest)

  match @target.verdict(draft.difficulty) {
    :on_target if not @lesson.is_met(draft.given, draft.hints) => :off_lesson
    by_difficulty => by_difficulty
  }
}

pub fn Goal.statement(self, draft: Draft) -> Text {
  claim result.starts_with("Target missed") != reaches(self, draft)
  claim if @target.easiest <= @target.hardest {
    fairness.states_plainly(
      result,
      draft.difficulty,
      @target,
      teaching.meets(@lesson, draft.given, draft.hints),
      teaching.complaints(@lesson, draft.given, draft.hints),
    )
  }

  @target.statement(draft.difficulty, @verdict(draft))
    + @lesson.unmet_parts(draft.given, draft.hints)
}

// Says whether a change of clues may take one puzzle to another. It may not go past a bound that
// protects the member, or further past it. Once on target, it has to stay there.
pub fn Goal.allows(self, before: Draft, after: Draft) -> Bool {
  claim result
    == (keeps_to_bounds(self, before, after)
      and (reaches(self, after) or not reaches(self, before)))

  if @verdict(before) is :on_target { return @verdict(after) is :on_target }
  @is_as_safe(after, before)
}

// A removal may only cost practice that the lesson wants if it gains ground on a protective bound.
// A swap isn't held to that, so that it can leave a dead end.
pub fn Goal.allows_removal(self, before: Draft, after: Draft) -> Bool {
  claim if result { keeps_to_bounds(self, before, after) }
  claim if reaches(self, before) or reaches(self, after) { result == reaches(self, after) }

  @allows(before, after)
    and (@lesson.missing_hints(after.hints) <= @lesson.missing_hints(before.hints)
      or not @is_as_safe(before, after))
}

// Says whether a puzzle is no further past any protective bound than the other is.
fn Goal.is_as_safe(self, draft: Draft, other: Draft) -> Bool {
  @target.allows(other.difficulty, draft.difficulty)
    and @lesson.missing_clues(draft.given) <= @lesson.missing_clues(other.given)
    and @lesson.quotas.all(
      quota => quota.extra_hints(draft.hints) <= quota.extra_hints(other.hints)
    )
}

// The puzzle with the lesser flaws is preferred, and if they're the same, the harder one.
pub fn Goal.prefers(self, draft: Draft, other: Draft) -> Bool {
  claim result != protection.is_no_worse(standing_of(self, other), standing_of(self, draft))

  // No miss is ever chosen over a puzzle that's on target.
  claim if reaches(self, draft) != reaches(self, other) { result == reaches(self, draft) }

  flaws = @flaws(draft)
  other_flaws = @flaws(other)
  if flaws != other_flaws { return flaws < other_flaws }
  draft.difficulty > other.difficulty
}

// What's wrong with a puzzle, apart from being too easy. These are compared in order, worst first.
type Flaws {
  bounds_passed: Int = 0,
  above_hardest: i128 = 0,
  hints_too_many: i128 = 0,
  hints_lacking: i128 = 0,
  clues_too_many: u64 = 0,
}

Flaws is Ordered

fn Goal.flaws(self, draft: Draft) -> Flaws {
  spec standing = standing_of(self, draft)
  claim result.bounds_passed == standing.bounds_passed
    and result.above_hardest == standing.above_hardest
    and result.hints_too_many == standing.hints_too_many
    and result.hints_lacking == standing.hints_lacking
    and result.clues_too_many == standing.clues_too_many
  claim (result == Flaws {})
    == (draft.difficulty <= @target.hardest and teaching.meets(@lesson, draft.given, draft.hints))

  var bounds_passed: Int = @lesson.quotas.count(quota => quota.extra_hints(draft.hints) > 0)
  if draft.difficulty > @target.hardest { bounds_passed += 1 }
  if @lesson.missing_clues(draft.given) > 0 { bounds_passed += 1 }
  Flaws {
    bounds_passed,
    above_hardest: @target.excess(draft.difficulty),
    hints_too_many: @lesson.extra_hints(draft.hints),
    hints_lacking: @lesson.missing_hints(draft.hints),
    clues_too_many: @lesson.extra_clues(draft.given),
  }
}
