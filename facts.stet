// The caller's description of a solved puzzle.

// Whether a fact is printed as a clue.
pub type Clue =
  // It can only be worked out.
  | hidden
  // It's always printed.
  | fixed
  // It may be removed, together with all the other facts that have the same group number.
  | in_group(Int)

// A puzzle is finished when every fact that's part of its answer is known.
pub data Fact { clue: Clue, is_answer: Bool }

// Clues that are removed and put back together.
pub data Group { number: Int, clues: List<Size> }

pub spec fn has_every_group(facts: [Fact], groups: [Group]) -> Bool {
  every fact in facts {
    if fact.clue is :in_group(number) {
      any group in groups { group.number == number }
    }
  }
}

pub fn groups_of(facts: [Fact]) -> List<Group> {
  claim has_every_group(facts, result)
  claim every group in result {
    every at: Size {
      group.clues.has(at) == (at < facts.size and facts[at].clue == :in_group(group.number))
    }
  }

  var members = Map<Int, List<Size>>()
  for at, fact in facts {
    if fact.clue is :in_group(number) { members.get_or_insert(number, []).push(at) }
  }

  members.map((number, clues) => Group { number, clues })
}

// Returns a flag for each fact, which says whether it's printed when these groups are kept.
pub fn given_facts(facts: [Fact], kept: Set<Int>) -> List<Bool> {
  facts.map(fact => match fact.clue {
    :hidden => false
    :fixed => true
    :in_group(number) => kept.has(number)
  })
}
