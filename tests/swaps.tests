// Swaps take the search on when no more clues can be removed.

import /hints { Ladder, write_hints }
import /lesson { Lesson }
import /solver { Rules, Solver }
import ./support/lamps { Lamps, easy, four_facts, four_lamps, hard, thin_lamps }
import ./support/shorthand { between, clues }

with Solver = four_lamps

test "removal stalls if every sum goes before any lamp does" {
  puzzle = thin_lamps(between(1, 4), seed: 9)
  expect puzzle.verdict == :too_easy and puzzle.given == four_lamps.flags([0, 1, 2, 3])
}

test "swaps get past a stall" {
  expect thin_lamps(between(1, 4), seed: 9, max_swaps: 10).verdict == :on_target
}

// Here the search can come to a puzzle of difficulty 4 from which no swap gains any ground.
test "swaps get out of a dead end" {
  lamps = Lamps.new(4, [0b0010, 0b1010, 0b1101, 0b1111, 0b1100])
  facts = lamps.facts(at => :in_group(max(at, 1)))
  with Solver = lamps {
    expect thin_lamps(between(12, 12), facts, u64(each(0..10)), max_swaps: 500).verdict
      == :on_target
  }
}

test "swaps reach each difficulty that any choice of clues has" {
  var possible = Set<Int>()
  for choice in 0..1024 {
    given = List.filled_by(10, fact => (choice & (1 << fact)) != 0)
    hints = write_hints(Rules(0), four_facts, Ladder([easy, hard]), given) else continue
    possible.add(hints.sum(hint => Int(hint.cost)))
  }

  expect possible.keys().sorted() == [0, 1, 2, 3, 12, 13, 22]
  for difficulty in possible {
    for seed in 0..5 {
      expect thin_lamps(between(difficulty, difficulty), seed: u64(seed), max_swaps: 300).verdict
        == :on_target
    }
  }
}

test "swaps still reach the target from a puzzle that has no clue to spare" {
  lesson = Lesson { clues: clues(5, 5) }
  expect thin_lamps(between(12, 13), four_facts, u64(each(0..10)), 300, lesson).verdict
    == :on_target
}

test "swapping ends if there's no clue left to swap" {
  facts = four_lamps.facts(at => if at < 4 { :fixed } else { :in_group(at) })
  expect thin_lamps(between(1, 9), facts, max_swaps: u32.max_value()).verdict == :too_easy
  with Solver = Lamps(0, []) {
    expect thin_lamps(between(1, 9), [], max_swaps: u32.max_value()).given.is_empty()
  }
}
