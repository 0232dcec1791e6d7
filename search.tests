import ./facts { Fact }
import ./hints { Ladder, Technique }
import ./lesson { Lesson }
import ./solver { Rules, Solver }
import ./target { Target }
import ./tests/support/lamps { Lamps, easy, hard }

test "the replacement is the group that defeats the most surviving rivals" {
  var rivals = Rivals()
  rivals.remember([1, 2])
  rivals.remember([2, 3])
  rivals.remember([0, 1])
  spare = [1, 2, 3, 4].map(number => Group { number, clues: [number] })
  given = [true, false, false, false, false]
  expect choose_replacement(rivals, given, spare) == 1
  expect choose_replacement(rivals, given, spare[3..]) is none
  expect choose_replacement(rivals, given, []) is none
  expect choose_replacement(Rivals(), given, spare[3..]) == 0
}

// Starts from a puzzle that keeps only group 0, and returns the groups that one swap puts in its
// place. The target is out of reach, and anything above 5 overshoots it.
fn swap_once(facts: [Fact], allowed: [Technique], seed: Int) -> List<Int>? {
  setting = Setting { rules: Rules(0), facts, ladder: Ladder(allowed) }
  var search = Search {
    goal: Goal { target: Target { easiest: 5, hardest: 5 }, lesson: Lesson {} },
    groups: groups_of(facts),
    memory: Memory(),
    rng: random.new(u64(seed)),
  }

  some(:fair(start)) =
    examine(setting, edit search.memory, Set.of([0]), least_clues: 0) else panic("it starts fair")
  swapped = try search.swap_clues(setting, start)
  swapped.kept.keys()
}

// Lamps 1 to 3 are fixed, and of the sums, only fact 5 says anything about lamp 0.
const one_way = Lamps.new(4, [0b0110, 0b0011, 0b1100, 0b1010])
const one_way_facts = one_way.facts(at => if 1 <= at <= 3 { :fixed } else { :in_group(at) })

test "a swap puts back just the group that defeats the rival" with Solver = one_way {
  expect swap_once(one_way_facts, [easy], each(0..10)) == [5]
}

test "a swap comes to nothing if no other group defeats the rival" with Solver = one_way {
  facts = one_way.facts(at => if at == 5 { :hidden } else { one_way_facts[at].clue })
  expect swap_once(facts, [easy], each(0..10)) is none

  // The groups that wouldn't help aren't tried.
  expect Solver.find_rival.calls.size == 2
}

test "a swap goes on if the solver gives up" with Solver = one_way {
  Solver.find_rival.answer_next(:unique)
  Solver.find_rival.answer_next(:gave_up)
  expect swap_once(one_way_facts, [easy], each(0..10)) is some(kept)
    and kept.has(5)
    and not kept.has(0)
}

// The sums are fixed, and leave no rival. Without a lamp, they need the hard technique.
const no_rival = Lamps.new(3, [0b011, 0b111, 0b110])
const no_rival_facts = no_rival.facts(at => if at < 3 { :in_group(at) } else { :fixed })

test "a swap puts back one group if the puzzle is stuck or overshoots" with Solver = no_rival {
  allowed: List<Technique> = if each(false, true) { [easy, hard] } else { [easy] }
  expect swap_once(no_rival_facts, allowed, each(0..5)) is some(kept)
    and (kept == [1] or kept == [2])
}
