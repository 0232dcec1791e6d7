// What a request may ask for besides difficulty, and how a puzzle compares with that.

import ./hints { Hint, Technique }
import ./problem { Problem }
import ./teaching

// A range of counts, including both ends.
pub data Range { least: u64, most: u64 }

// How often a technique is to be used. The least counts only its needed hints, and the most counts
// all of them, since a member works them all.
pub data Quota { technique: Int, hints: Range }

// If this is left empty, which in C is all zeros, it asks for nothing.
pub data Lesson {
  // How many facts are to be printed, including the fixed ones.
  clues: Range? = none,
  // Each allowed technique may have one quota.
  quotas: [Quota] = [],
}

// Fails if the lesson makes no sense with these techniques.
pub fn Lesson.check(self, allowed: [Technique]) {
  claim succeeds == teaching.is_valid(self, allowed)
  claim if fails problem { teaching.is_fault_of_lesson(problem, self, allowed) }

  if @clues is some(clues) and clues.least > clues.most { fail Problem.empty_clue_range }

  ids = Set.of(allowed.map(technique => technique.id))
  var seen = Set<Int>()
  for at, quota in @quotas {
    invariant every id: Int {
      seen.has(id) == (@quotas[..at].count(earlier => earlier.technique == id) > 0)
    }

    if quota.hints.least > quota.hints.most { fail Problem.empty_quota(quota.technique) }
    if not ids.has(quota.technique) { fail Problem.quota_not_allowed(quota.technique) }
    if not seen.add(quota.technique) { fail Problem.repeated_quota(quota.technique) }
  }
}

pub fn Lesson.is_met(self, given: [Bool], hints: [Hint]) -> Bool {
  @missing_clues(given) == 0
    and @extra_clues(given) == 0
    and @quotas.all(quota => quota.missing_hints(hints) == 0 and quota.extra_hints(hints) == 0)
}

// Returns a sentence for each part that isn't met, each after a space.
pub fn Lesson.unmet_parts(self, given: [Bool], hints: [Hint]) -> Text {
  claim result.bytes == teaching.complaints(self, given, hints)
  claim result.is_empty() == teaching.meets(self, given, hints)

  var text = ""
  if @clues is some(clues) {
    count = count_clues(given)
    if count < clues.least {
      text.add(" Too few clues: {count} (at least {clues.least}).")
    }

    if count > clues.most { text.add(" Too many clues: {count} (at most {clues.most}).") }
  }

  for quota in @quotas { text.add(quota.unmet_parts(hints)) }

  text
}

pub fn Lesson.least_clues(self) -> u64 { @clues?.least else 0 }

pub fn Lesson.missing_clues(self, given: [Bool]) -> u64 {
  if @clues is some(clues) { clues.shortfall(count_clues(given)) } else { 0 }
}

pub fn Lesson.extra_clues(self, given: [Bool]) -> u64 {
  if @clues is some(clues) { clues.excess(count_clues(given)) } else { 0 }
}

pub fn Lesson.missing_hints(self, sheet: [Hint]) -> i128 {
  @quotas.sum(quota => i128(quota.missing_hints(sheet)))
}

pub fn Lesson.extra_hints(self, sheet: [Hint]) -> i128 {
  @quotas.sum(quota => i128(quota.extra_hints(sheet)))
}

pub fn count_clues(given: [Bool]) -> u64 { u64(given.count(is_given => is_given)) }

fn Quota.missing_hints(self, sheet: [Hint]) -> u64 { @hints.shortfall(@count_needed(sheet)) }

pub fn Quota.extra_hints(self, sheet: [Hint]) -> u64 { @hints.excess(@count_all(sheet)) }

fn Quota.unmet_parts(self, sheet: [Hint]) -> Text {
  claim result.bytes == teaching.about_quota(self, sheet)

  Range { least, most } = @hints
  needed = @count_needed(sheet)
  all = @count_all(sheet)
  var text = ""
  if needed < least {
    text.add(" Too few needed hints by technique {@technique}: {needed} (at least {least}).")
  }

  if all > most {
    text.add(" Too many hints by technique {@technique}: {all} (at most {most}).")
  }

  text
}

fn Quota.count_needed(self, sheet: [Hint]) -> u64 {
  u64(sheet.count(hint => hint.deduction.technique == @technique and hint.is_needed))
}

fn Quota.count_all(self, sheet: [Hint]) -> u64 {
  u64(sheet.count(hint => hint.deduction.technique == @technique))
}

fn Range.shortfall(self, count: u64) -> u64 {
  if count < @least { @least - count } else { 0 }
}

fn Range.excess(self, count: u64) -> u64 {
  if count > @most { count - @most } else { 0 }
}
