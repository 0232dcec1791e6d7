// Why no puzzle was returned.

// The clues that can be printed.
pub type Printable =
  // All of them, since no blank is a clue.
  | every_clue
  // The blanks keep at least one from being printed.
  | all_but_blanks

Printable is Shown {
  fn text(self) -> Text {
    match self {
      :every_clue => "every clue given"
      :all_but_blanks => "every clue given but the blanks and their groups"
    }
  }
}

pub type Problem =
  // The target's easiest difficulty is above its hardest.
  | empty_target
  // The request lists this technique twice.
  | repeated_technique(Int)
  // Even with every clue that can be printed, there's a rival.
  | ambiguous(Printable)
  // With every clue that can be printed, the solver gave up looking for a rival.
  | undecided(Printable)
  // Even with every clue that can be printed, the allowed techniques can't finish the puzzle.
  | stuck(Printable)
  // A rival was said to be false of this fact, which it was meant to fit.
  | rival_breaks_clue(Int)
  // One of the solver's rivals fits clues that it had said have no rival.
  | contradiction
  // A solver named this fact, which doesn't exist.
  | no_such_fact(Int)
  // A deduction used this technique, which wasn't offered.
  | technique_not_offered(Int)
  // A deduction relied on this fact, which wasn't known yet.
  | unknown_premise(Int)
  // A deduction by this technique concluded nothing new.
  | nothing_new(Int)
  // A deduction used this technique, which the solver had just said gets nowhere.
  | technique_was_stuck(Int)
  // The lesson's least number of clues is above its most.
  | empty_clue_range
  // The least of this technique's quota is above its most.
  | empty_quota(Int)
  // The lesson has a quota for this technique, which isn't allowed.
  | quota_not_allowed(Int)
  // The lesson has two quotas for this technique.
  | repeated_quota(Int)
  // This blank isn't one of the facts.
  | no_such_blank(Int)
  // This blank is a fixed clue, which is always printed.
  | fixed_blank(Int)

Problem is Shown {
  fn text(self) -> Text {
    match self {
      :empty_target => "the target's easiest difficulty is above its hardest"
      :repeated_technique(id) => "technique {id} is listed twice"
      :ambiguous(clues) => "the puzzle has a second solution even with {clues}"
      :undecided(clues) => "the solver couldn't tell if the puzzle is unique with {clues}"
      :stuck(clues) => "the allowed techniques can't finish the puzzle even with {clues}"
      :rival_breaks_clue(fact) =>
        "the solver found a rival that breaks clue {fact}, which was given"
      :contradiction => "the solver found a rival that fits a puzzle that it had called unique"
      :no_such_fact(fact) => "the solver named fact {fact}, which doesn't exist"
      :technique_not_offered(id) => "the solver used technique {id}, which wasn't offered"
      :unknown_premise(fact) => "the solver relied on fact {fact}, which wasn't known yet"
      :nothing_new(id) => "the solver concluded nothing new by technique {id}"
      :technique_was_stuck(id) =>
        "the solver used technique {id}, which it had just said gets nowhere"
      :empty_clue_range => "the lesson's least number of clues is above its most"
      :empty_quota(id) => "the least of the quota for technique {id} is above its most"
      :quota_not_allowed(id) => "technique {id} has a quota, but isn't allowed"
      :repeated_quota(id) => "technique {id} has two quotas"
      :no_such_blank(fact) => "blank {fact} isn't one of the facts"
      :fixed_blank(fact) => "blank {fact} is a fixed clue, which is always printed"
    }
  }
}
