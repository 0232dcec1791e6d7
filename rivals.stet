// Remembers which clues defeat each rival solution. A set of clues that leaves one of them standing
// is known to be ambiguous, with no need to ask the solver.

import bitset { BitSet }

// Rivals are numbered in the order that they're found. Each fact has the set of those that it
// defeats, so a puzzle is tested against 64 rivals at a time.
pub type Rivals { defeated_by: List<BitSet>, count: Size = 0 }

pub fn Rivals.new(fact_count: Size) -> Rivals {
  Rivals { defeated_by: List.filled(fact_count, BitSet()) }
}

pub fn Rivals.remember(edit self, defeating_clues: [Size]) {
  for clue in defeating_clues { @defeated_by[clue].add(@count) }
  @count += 1
}

// Returns the rivals that none of the given clues defeats.
pub fn Rivals.survivors(self, given: [Bool]) -> List<Size> {
  var defeated = BitSet()
  for clue, is_given in given {
    if is_given { defeated.add_all(@defeated_by[clue]) }
  }

  defeated.complement(@count).list()
}

// Returns how many of these rivals are defeated by at least one of the clues.
pub fn Rivals.count_defeated(self, rivals: [Size], clues: [Size]) -> Size {
  rivals.count(rival => clues.any(clue => @defeated_by[clue].has(rival)))
}
