// Why no puzzle was returned.

pub type Problem =
  // The request lists this technique twice.
  | repeated_technique(Int)
  // A solver named this fact, which doesn't exist.
  | no_such_fact(Int)
  // A deduction used this technique, which wasn't offered.
  | technique_not_offered(Int)
  // A deduction relied on this fact, which wasn't known yet.
  | unknown_premise(Int)
  // A deduction by this technique concluded nothing new.
  | nothing_new(Int)

Problem is Shown {
  fn text(self) -> Text {
    match self {
      :repeated_technique(id) => "technique {id} is listed twice"
      :no_such_fact(fact) => "the solver named fact {fact}, which doesn't exist"
      :technique_not_offered(id) => "the solver used technique {id}, which wasn't offered"
      :unknown_premise(fact) => "the solver relied on fact {fact}, which wasn't known yet"
      :nothing_new(id) => "the solver concluded nothing new by technique {id}"
    }
  }
}
