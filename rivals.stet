// Remembers which clues defeat each rival solution. A set of clues that leaves one of them standing
// is known to be ambiguous, with no need to ask the solver.

import bitset { BitSet }

// Rivals are numbered in the order that they're found. Each clue has the set of those that it
// defeats, so a puzzle is tested against 64 rivals at a time.
pub type Rivals {
  defeated_by: Map<Int, BitSet> = Map(),
  count: Size = 0,
  // The plain version: for each rival, the clues that defeat it.
  pub readonly found: ProofOnly<List<List<Size>>> = proof_only([]),
}
  claim @found.size == @count
  claim every clue: Size {
    every rival: Size {
      is_marked(@defeated_by, clue, rival) == (rival < @found.size and @found[rival].has(clue))
    }
  }

spec fn is_marked(defeated_by: Map<Int, BitSet>, clue: Int, rival: Int) -> Bool {
  defeated_by.get(clue) is some(rivals) and rivals.has(rival)
}

pub spec fn survives(defeating_clues: [Size], given: [Bool]) -> Bool {
  every clue in defeating_clues { given.get(clue) != true }
}

// These clues are known to be ambiguous.
pub spec fn Rivals.rules_out(self, given: [Bool]) -> Bool {
  any clues in @found { survives(clues, given) }
}

pub fn Rivals.new() -> Rivals {
  claim result.found.is_empty()

  Rivals {}
}

pub fn Rivals.remember(edit self, defeating_clues: [Size]) {
  claim @found == old @found + [defeating_clues]

  for at, clue in defeating_clues {
    invariant every other: Size {
      every rival: Size {
        is_marked(@defeated_by, other, rival)
          == (is_marked(old @defeated_by, other, rival)
            or (rival == @count and defeating_clues[..at].has(other)))
      }
    }

    @defeated_by.get_or_insert(clue, BitSet()).add(@count)
  }

  @count += 1
  @found = proof_only(@found + [defeating_clues])
}

// Returns the rivals that none of the given clues defeats.
pub fn Rivals.survivors(self, given: [Bool]) -> List<Size> {
  claim every rival: Size {
    result.has(rival) == (rival < @found.size and survives(@found[rival], given))
  }

  claim result.is_empty() == not @rules_out(given)

  var defeated = BitSet()
  for clue, is_given in given {
    invariant every rival in 0..@count {
      defeated.has(rival) == not survives(@found[rival], given[..clue])
    }

    if is_given and @defeated_by.get(clue) is some(rivals) { defeated.add_all(rivals) }
  }

  defeated.complement(@count).list()
}

pub fn Rivals.are_all_defeated(self, clues: [Size]) -> Bool {
  claim result == every defeating_clues in @found {
    any clue in clues { defeating_clues.has(clue) }
  }

  var defeated = BitSet()
  for at, clue in clues {
    invariant every rival in 0..@count {
      defeated.has(rival) == any done in clues[..at] { @found[rival].has(done) }
    }

    if @defeated_by.get(clue) is some(rivals) { defeated.add_all(rivals) }
  }

  defeated.complement(@count).first_from(0) is none
}

// Returns how many of these rivals are defeated by at least one of the clues.
pub fn Rivals.count_defeated(self, rivals: [Size], clues: [Size]) -> Size {
  claim result
    == rivals.count(rival => rival < @found.size and clues.any(clue => @found[rival].has(clue)))

  rivals.count(rival => clues.any(clue => @defeats(clue, rival)))
}

fn Rivals.defeats(self, clue: Size, rival: Size) -> Bool {
  @defeated_by.get(clue) is some(rivals) and rivals.has(rival)
}
