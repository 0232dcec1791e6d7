// A draft that no solver has seen, with this many clues.
pub fn fake_draft(clues: Size, hints: [Hint]) -> Draft {
  Draft { kept: Set(), given: List.filled(clues, true), hints, difficulty: difficulty_of(hints) }
}
