// Remembers what the solver has said about uniqueness, and refuses an answer that contradicts it.

import ./problem { Problem }
import ./rivals { Rivals, survives }

pub type Memory {
  pub readonly rivals: Rivals,
  // Each choice of clues that was called unique has to share a clue with each rival. That's the
  // same test from either side, so the choices are kept as rivals are, at one bit for each clue.
  choices: Rivals,
  // The plain version of `choices`.
  pub readonly called_unique: ProofOnly<List<List<Bool>>>,
}
  claim every given in @called_unique { not @rivals.rules_out(given) }
  claim @choices.found.size == @called_unique.size
  claim every at, given in @called_unique {
    every clue: Size { @choices.found[at].has(clue) == (given.get(clue) == true) }
  }

pub fn Memory.new() -> Memory {
  claim result.rivals.found.is_empty() and result.called_unique.is_empty()

  Memory { rivals: Rivals(), choices: Rivals(), called_unique: proof_only([]) }
}

pub fn Memory.add_unique(edit self, given: [Bool]) {
  proved require not @rivals.rules_out(given)
  claim @called_unique == old @called_unique + [given] and identical(@rivals, old @rivals)

  var clues = List<Size>()
  for clue, is_given in given {
    if is_given { clues.push(clue) }
  }

  @choices.remember(clues)
  @called_unique = proof_only(@called_unique + [given])
}

pub fn Memory.add_rival(edit self, defeating_clues: [Size]) {
  claim fails == any given in old @called_unique { survives(defeating_clues, given) }
  claim if fails problem { problem is :contradiction }
  claim if succeeds { @rivals.found == old @rivals.found + [defeating_clues] }
  claim @called_unique == old @called_unique

  // A choice and a rival share a clue just when that choice defeats the rival.
  prove every at, given in @called_unique {
    survives(defeating_clues, given)
      == not any clue in defeating_clues { @choices.found[at].has(clue) }
  }

  // A solver that was wrong to call any clues unique can't be trusted about others.
  if not @choices.are_all_defeated(defeating_clues) { fail Problem.contradiction }
  @rivals.remember(defeating_clues)
}
