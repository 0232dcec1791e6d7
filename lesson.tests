import ./tests/support/shorthand { clues, quota, sheet_of }

// The puzzle has two clues, two needed hints by technique 1, and one of three by technique 2.
fn unmet(lesson: Lesson) -> Text {
  given = [true, false, true]
  hints = sheet_of([1, 2, 1], needless: [2, 2])
  text = lesson.unmet_parts(given, hints)
  expect lesson.is_met(given, hints) == text.is_empty()
  text
}

test "both ends of each range meet the lesson" {
  expect unmet(Lesson {}) == ""
  expect unmet(Lesson { clues: clues(2, 2), quotas: [quota(1, 2, 2), quota(2, 1, 3)] }) == ""
  expect unmet(Lesson { clues: clues(0, u64.max_value()), quotas: [quota(3, 0, 0)] }) == ""
}

test "the wrong number of clues is stated" {
  expect unmet(Lesson { clues: clues(3, 9) }) == " Too few clues: 2 (at least 3)."
  expect unmet(Lesson { clues: clues(0, 1) }) == " Too many clues: 2 (at most 1)."
  expect unmet(Lesson { clues: clues(0, 0) }) == " Too many clues: 2 (at most 0)."
}

test "a hint that isn't needed counts toward a quota's most, but not its least" {
  expect unmet(Lesson { quotas: [quota(2, 2, 3)] })
    == " Too few needed hints by technique 2: 1 (at least 2)."
  expect unmet(Lesson { quotas: [quota(2, 1, 2)] })
    == " Too many hints by technique 2: 3 (at most 2)."
}

test "clues come first, and then the quotas in their order, with each least before its most" {
  expect unmet(Lesson { clues: clues(3, 3), quotas: [quota(2, 2, 2), quota(1, 3, 3)] })
    == " Too few clues: 2 (at least 3)."
      + " Too few needed hints by technique 2: 1 (at least 2)."
      + " Too many hints by technique 2: 3 (at most 2)."
      + " Too few needed hints by technique 1: 2 (at least 3)."
}

test "the first fault in a lesson is reported" {
  allowed = [Technique { id: 1, cost: 1 }, Technique { id: 2, cost: 1 }]
  Lesson { clues: clues(2, 2), quotas: [quota(2, 1, 1), quota(1, 0, 0)] }.check(allowed)
  expect Lesson { clues: clues(3, 2), quotas: [quota(9, 0, 0)] }.check(
    allowed
  ) fails :empty_clue_range
  expect Lesson { quotas: [quota(2, 1, 0), quota(9, 0, 0)] }.check(allowed) fails :empty_quota(2)
  expect Lesson { quotas: [quota(9, 0, 0), quota(2, 1, 0)] }.check(
    allowed
  ) fails :quota_not_allowed(9)

  apart = [quota(2, 0, 1), quota(1, 0, 1), quota(2, 3, 4)]
  expect Lesson { quotas: apart }.check(allowed) fails :repeated_quota(2)
}
