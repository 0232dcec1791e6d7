import ./draft { fake_draft }
import ./tests/support/shorthand { clues, quota, sheet_of }

fn draft(clue_count: Size, needed: [Int], needless: [Int] = []) -> Draft {
  fake_draft(clue_count, sheet_of(needed, needless))
}

const ten_to_twenty = Target { easiest: 10, hardest: 20 }
const quotas = [quota(1, 2, 3), quota(2, 2, 2)]
const goal = Goal { target: ten_to_twenty, lesson: Lesson { clues: clues(4, 6), quotas } }
const no_lesson = Goal { target: ten_to_twenty, lesson: Lesson {} }
const reached = draft(5, [1, 1, 2, 2, 9])

test "too easy and too hard go by difficulty alone" {
  expect goal.verdict(reached) == :on_target
  expect [9, 10, 20, 21].map(cost => goal.verdict(draft(5, [cost])))
    == [Verdict.too_easy, :off_lesson, :off_lesson, :too_hard]
}

test "a lesson that's met adds nothing to the statement" {
  expect goal.statement(draft(5, [1, 1, 2, 2]))
    == "Target missed: difficulty 6 is easier than the 10 to 20 that was asked for."
}

test "a difficulty that's out of range is stated whether or not the lesson is met" {
  asked = Goal { target: ten_to_twenty, lesson: Lesson { clues: clues(each(u64(0), 6), 9) } }
  (cost, relation) = each((9, "easier than"), (21, "harder than"))
  opening = "Target missed: difficulty {cost} is {relation} the 10 to 20 that was asked for."
  expect asked.statement(draft(5, [cost])).starts_with(opening)
}

test "a puzzle that's on target stays there" {
  expect goal.allows(reached, draft(4, [1, 1, 1, 2, 2, 3]))
  expect not goal.allows(reached, draft(7, [1, 1, 2, 2, 9]))
  expect not goal.allows(reached, draft(5, [1, 2, 2, 9], needless: [1]))
  expect [9, 10, 20, 21].map(cost => no_lesson.allows(reached, draft(5, [cost])))
    == [false, true, true, false]
}

test "a puzzle that's off lesson may get too easy, but may not pass a protective bound" {
  before = draft(5, [1, 15])
  expect goal.allows(before, draft(4, [])) and goal.allows(before, draft(9, [1, 1, 1, 17]))
  expect not goal.allows(before, draft(3, [1, 15]))
  expect not goal.allows(before, draft(5, [21]))
  expect not goal.allows(before, draft(5, [2], needless: [2, 2]))
}

test "a gain on some bounds doesn't pay for going further past another" {
  before = draft(2, [2, 2, 2, 30])
  expect goal.allows(before, before) and goal.allows(before, draft(3, [2, 2, 30]))
  expect not goal.allows(before, draft(1, []))
  expect not goal.allows(before, draft(5, [37]))
  expect not goal.allows(before, draft(5, [2, 2, 2, 2]))
}

test "a removal only gives up practice to gain ground on a protective bound" {
  before = draft(9, [1, 1, 1, 30])
  expect goal.allows_removal(before, draft(8, [1, 1, 31]))
  expect goal.allows(before, draft(8, [1, 32]))
    and not goal.allows_removal(before, draft(8, [1, 32]))
  expect goal.allows_removal(before, draft(8, [1, 31]))
  expect not goal.allows_removal(before, draft(8, [1, 1, 2, 2, 30]))
}

test "misses go by bounds passed and how far, then hints lacking, extra clues and difficulty" {
  best_first = [
    reached,
    draft(6, [1, 1, 1, 2, 2]),
    draft(4, [1, 1, 2, 2]),
    draft(7, [1, 1, 2, 2]),
    draft(8, [1, 1, 2, 2, 9]),
    draft(9, [1, 2, 2]),
    draft(5, [1, 1, 1, 15]),
    draft(5, [1, 2, 9]),
    draft(5, [19]),
    // Each of these is past one bound.
    draft(0, [1, 1, 2, 2, 9]),
    draft(3, []),
    draft(9, [], needless: [2, 2, 2]),
    draft(5, [1, 1, 2, 2, 2, 2, 2]),
    draft(5, [1, 1, 2, 2, 15]),
    draft(9, [21]),
    draft(5, [1, 1, 2, 2, 99]),
    // These are past two.
    draft(5, [1, 1, 1, 1, 2, 2, 2]),
    draft(5, [1, 1, 1, 1, 2, 2, 2, 2, 2, 2]),
    draft(5, [1, 1, 1, 1, 1, 1, 2, 2, 2, 2, 2]),
    draft(5, [2, 2, 2, 15]),
    draft(5, [1, 1, 2, 2, 2, 2, 2, 9]),
    draft(5, [1, 1, 2, 2, 2, 14]),
    // These are past three and four.
    draft(3, [1, 1, 1, 1, 2, 2, 2]),
    draft(3, [1, 1, 1, 1, 2, 2, 2, 11]),
  ]

  for at, one in best_first {
    for other_at, other in best_first { expect goal.prefers(one, other) == (at < other_at) }
  }
}

fn prefers_difficulty(difficulty: Int, other: Int) -> Bool {
  no_lesson.prefers(draft(5, [difficulty]), draft(5, [other]))
}

test "an easy puzzle is preferred to a nearer one that's too hard" {
  expect prefers_difficulty(1, 21) and not prefers_difficulty(21, 1)
  expect prefers_difficulty(9, 8) and prefers_difficulty(20, 9) and prefers_difficulty(21, 22)
  expect not prefers_difficulty(9, 9) and not prefers_difficulty(21, 21)
}

test "the gentler miss is preferred however low the target is" {
  lowest = Goal { ..goal, target: Target { easiest: Int.min_value(), hardest: Int.min_value() } }
  expect lowest.prefers(draft(5, [5]), draft(5, [1, 1, 2, 2]))
}
