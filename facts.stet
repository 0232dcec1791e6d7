// The caller's description of a solved puzzle.

// Whether a fact is printed as a clue.
pub type Clue =
  // It can only be worked out.
  | hidden
  // It's always printed.
  | fixed
  // It may be removed, together with all the other facts that have the same group number.
  | in_group(Int)

// A puzzle is finished when every fact that's part of its answer is known.
pub data Fact { clue: Clue, is_answer: Bool }
