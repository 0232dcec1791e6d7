// The difficulty that was asked for, and how a puzzle compares with it.

// A range of difficulties, including both ends.
pub data Target { easiest: Int, hardest: Int }

pub type Verdict =
  // The difficulty is in range, and the whole of any lesson is met.
  | on_target
  | too_easy
  | too_hard
  // The difficulty is in range, but the lesson isn't met.
  | off_lesson

// This goes by difficulty alone.
pub fn Target.verdict(self, difficulty: Int) -> Verdict {
  if difficulty > @hardest { return :too_hard }
  if difficulty < @easiest { :too_easy } else { :on_target }
}

pub fn Target.excess(self, difficulty: Int) -> i128 { max(i128(difficulty) - @hardest, 0) }

// Says whether a change of clues may take a puzzle from one difficulty to another. It may not go
// above the target, or further above it.
pub fn Target.allows(self, before: Int, after: Int) -> Bool { after <= max(@hardest, before) }

pub fn Target.statement(self, difficulty: Int, verdict: Verdict) -> Text {
  (opening, relation) = match verdict {
    :on_target => ("Target reached", "within")
    :off_lesson => ("Target missed", "within")
    :too_easy => ("Target missed", "easier than")
    :too_hard => ("Target missed", "harder than")
  }

  "{opening}: difficulty {difficulty} is {relation} the {@easiest} to {@hardest} that was asked for."
}
