fn words(problem: Problem) -> Text { problem.text() }

test words {
  :empty_target               => "the target's easiest difficulty is above its hardest"
  :repeated_technique(7)      => "technique 7 is listed twice"
  :ambiguous(:every_clue)     => "the puzzle has a second solution even with every clue given"
  :undecided(:every_clue)     => "the solver couldn't tell if the puzzle is unique with every clue given"
  :stuck(:every_clue)         => "the allowed techniques can't finish the puzzle even with every clue given"
  :ambiguous(:all_but_blanks) => "the puzzle has a second solution even with every clue given but the blanks and their groups"
  :undecided(:all_but_blanks) => "the solver couldn't tell if the puzzle is unique with every clue given but the blanks and their groups"
  :stuck(:all_but_blanks)     => "the allowed techniques can't finish the puzzle even with every clue given but the blanks and their groups"
  :rival_breaks_clue(7)       => "the solver found a rival that breaks clue 7, which was given"
  :contradiction              => "the solver found a rival that fits a puzzle that it had called unique"
  :no_such_fact(-7)           => "the solver named fact -7, which doesn't exist"
  :technique_not_offered(7)   => "the solver used technique 7, which wasn't offered"
  :unknown_premise(7)         => "the solver relied on fact 7, which wasn't known yet"
  :nothing_new(7)             => "the solver concluded nothing new by technique 7"
  :technique_was_stuck(7)     => "the solver used technique 7, which it had just said gets nowhere"
  :empty_clue_range           => "the lesson's least number of clues is above its most"
  :empty_quota(7)             => "the least of the quota for technique 7 is above its most"
  :quota_not_allowed(7)       => "technique 7 has a quota, but isn't allowed"
  :repeated_quota(7)          => "technique 7 has two quotas"
  :no_such_blank(-7)          => "blank -7 isn't one of the facts"
  :fixed_blank(7)             => "blank 7 is a fixed clue, which is always printed"
}
