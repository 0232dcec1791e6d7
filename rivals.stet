// Remembers which clues defeat each rival solution. A set of clues that leaves one of them standing
// is known to be ambiguous, with no need to ask the solver.

import bitset { BitSet }

// Rivals are numbered in the order that they're found. Each clue has the set of those that it
// defeats, so a puzzle is tested against 64 rivals at a time.
pub type Rivals { defeated_by: Map<Int, BitSet> = Map(), count: Size = 0 }

pub fn Rivals.new() -> Rivals { Rivals {} }

pub fn Rivals.remember(edit self, defeating_clues: [Size]) {
  for clue in defeating_clues { @defeated_by.get_or_insert(clue, BitSet()).add(@count) }
  @count += 1
}

// Returns the rivals that none of the given clues defeats.
pub fn Rivals.survivors(self, given: [Bool]) -> List<Size> {
  var defeated = BitSet()
  for clue, is_given in given {
    if is_given and @defeated_by.get(clue) is some(rivals) { defeated.add_all(rivals) }
  }

  defeated.complement(@count).list()
}

// Returns how many of these rivals are defeated by at least one of the clues.
pub fn Rivals.count_defeated(self, rivals: [Size], clues: [Size]) -> Size {
  rivals.count(rival => clues.any(clue => @defeats(clue, rival)))
}

fn Rivals.defeats(self, clue: Size, rival: Size) -> Bool {
  @defeated_by.get(clue) is some(rivals) and rivals.has(rival)
}
