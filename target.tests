const target = Target { easiest: 10, hardest: 20 }

test "both ends of the range are on target" {
  expect [9, 10, 20, 21].map(difficulty => target.verdict(difficulty))
    == [Verdict.too_easy, :on_target, :on_target, :too_hard]
}

test "a miss is stated plainly" {
  expect target.statement(9, :too_easy)
    == "Target missed: difficulty 9 is easier than the 10 to 20 that was asked for."
  expect target.statement(21, :too_hard)
    == "Target missed: difficulty 21 is harder than the 10 to 20 that was asked for."
  expect target.statement(10, :off_lesson)
    == "Target missed: difficulty 10 is within the 10 to 20 that was asked for."
  expect target.statement(10, :on_target)
    == "Target reached: difficulty 10 is within the 10 to 20 that was asked for."
}

test "a change never overshoots the target" {
  expect target.allows(5, 20) and target.allows(5, 4) and not target.allows(5, 21)
  expect target.allows(15, 15) and target.allows(15, 10) and target.allows(15, 20)
  expect not target.allows(15, 21)
  expect target.allows(30, 30) and target.allows(30, 5) and not target.allows(30, 31)
}
