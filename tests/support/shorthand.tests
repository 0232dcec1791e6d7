// Short ways to write targets, lessons and sheets of hints in the tests.

import /hints { Hint, Technique }
import /lesson { Quota, Range }
import /solver { Deduction }
import /target { Target }
import /thinner { Puzzle }

// A generated difficulty, or number of swaps.
pub type Level = Int where 0 <= it <= 25

pub fn between(easiest: Int, hardest: Int) -> Target { Target { easiest, hardest } }

pub fn clues(least: u64, most: u64) -> Range { Range { least, most } }

pub fn quota(technique: Int, least: u64, most: u64) -> Quota {
  Quota { technique, hints: Range { least, most } }
}

pub fn clue_count(puzzle: Puzzle) -> Int { puzzle.given.count(is_given => is_given) }

// Returns a technique of each cost, which is also its number.
pub fn numbered_by_cost(costs: [Int]) -> List<Technique> {
  costs.map(cost => Technique { id: cost, cost: u32(cost) })
}

// Returns a hint by each of these techniques.
pub fn sheet_of(needed: [Int], needless: [Int] = []) -> List<Hint> {
  needed.map(technique => hint_by(technique, true))
    + needless.map(technique => hint_by(technique, false))
}

// A technique's number is also its cost.
fn hint_by(technique: Int, is_needed: Bool) -> Hint {
  deduction = Deduction { technique, premises: [], conclusions: [] }
  Hint { deduction, cost: u32(technique), is_needed }
}
