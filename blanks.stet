// Keeps the facts that a request lists as blanks from being printed.

import ./facts { Fact }
import ./problem { Printable, Problem }
import ./withholding

// Returns the facts with each blank hidden, along with the rest of its group, which can't be split.
pub fn hide_blanks(facts: [Fact], blanks: [Int]) -> List<Fact> {
  claim succeeds == withholding.are_valid(blanks, facts)
  claim if succeeds { result == withholding.still_printable(facts, blanks) }
  claim if fails problem { withholding.is_fault_of_blanks(problem, blanks, facts) }

  for blank in blanks {
    if not 0 <= blank < facts.size { fail Problem.no_such_blank(blank) }
  }

  var left_out = Set<Int>()
  for at, blank in blanks {
    invariant every number: Int {
      left_out.has(number) == any done in blanks[..at] { facts[done].clue == :in_group(number) }
    }

    match facts[blank].clue {
      :hidden => {}
      :fixed => fail Problem.fixed_blank(blank)
      :in_group(number) => left_out.add(number)
    }
  }

  facts.map(fact => match fact.clue {
    :in_group(number) if left_out.has(number) => Fact { ..fact, clue: :hidden }
    else => fact
  })
}

pub fn what_is_printable(facts: [Fact], blanks: [Int]) -> Printable {
  claim (result is :all_but_blanks) == withholding.keeps_a_clue_back(facts, blanks)

  is_clue_kept_back = blanks.any(blank => facts.get(blank)?.clue is some(:in_group(_)))
  if is_clue_kept_back { :all_but_blanks } else { :every_clue }
}
