// Keeps the facts that a request lists as blanks from being printed.

import ./facts { Fact }
import ./problem { Problem }

// Returns the facts with each blank hidden, along with the rest of its group, which can't be split.
pub fn hide_blanks(facts: [Fact], blanks: [Int]) -> List<Fact> {
  for blank in blanks {
    if not 0 <= blank < facts.size { fail Problem.no_such_blank(blank) }
  }

  var left_out = Set<Int>()
  for blank in blanks {
    match facts[blank].clue {
      :hidden => {}
      :fixed => fail Problem.fixed_blank(blank)
      :in_group(number) => left_out.add(number)
    }
  }

  facts.map(fact => match fact.clue {
    :in_group(number) if left_out.has(number) => Fact { ..fact, clue: :hidden }
    else => fact
  })
}
