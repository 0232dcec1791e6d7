// A small kind of puzzle for the tests, with honest solvers.
//
// There's a row of lamps, and in the solution they're all off. A fact is a set of lamps, as a mask,
// and says that an even number of those are on. The first facts are the single lamps, which are the
// answer, and the rest are called sums.

import /facts { Clue, Fact }
import /hints { Technique }
import /lesson { Lesson }
import /solver { Deduction, Rules, Solver, Uniqueness }
import /target { Target }
import /thinner { Puzzle, Request, thin }

// The techniques. One sum, or the difference of two, leaves just one lamp that isn't known.
pub const one_sum = 1
pub const two_sums = 2
pub const easy = Technique { id: one_sum, cost: 1 }
pub const hard = Technique { id: two_sums, cost: 10 }

pub data Lamps { count: Size, masks: List<Int> }

// Generated parts of a puzzle of four lamps. A test makes a fact's role into its kind of clue.
pub type Sum = Int where 1 <= it < 16
pub type Sums = List<Sum> where it.size <= 8
pub type Role = Int where 0 <= it < 8
pub type FactNumber = Int where 0 <= it < 10
pub type Blanks = List<FactNumber> where it.size <= 5

pub fn Lamps.new(count: Size, sums: [Int]) -> Lamps {
  Lamps { count, masks: List.filled_by(count, lamp => 1 << lamp) + copy sums }
}

pub fn Lamps.facts(self, clue: fn(Int) -> Clue) -> List<Fact> {
  List.filled_by(@masks.size, at => Fact { clue: clue(at), is_answer: at < @count })
}

pub fn Lamps.flags(self, set: [Int]) -> List<Bool> {
  List.filled_by(@masks.size, at => set.has(at))
}

// Returns each way to light the lamps that fits the given facts.
pub fn Lamps.solutions(self, given: [Bool]) -> List<Int> {
  var found = List<Int>()
  for lit in 0..(1 << @count) {
    if not @false_facts(lit).any(fact => given[fact]) { found.push(lit) }
  }

  found
}

// Says whether both techniques together can find every lamp. It shares nothing with the solver.
pub fn Lamps.can_finish(self, given: [Bool]) -> Bool {
  var known = 0, sums: List<Int> = [0]
  for fact, mask in @masks {
    if not given[fact] { continue }
    if fact < @count { known |= mask } else { sums.push(mask) }
  }

  for _ in 0..@count {
    for a in sums {
      for b in sums {
        unknown = (a ^ b) & ~known
        if u64(unknown).count_ones() == 1 { known |= unknown }
      }
    }
  }

  known == (1 << @count) - 1
}

fn Lamps.false_facts(self, lit: Int) -> List<Int> {
  var found = List<Int>()
  for fact, mask in @masks {
    if u64(mask & lit).count_ones() % 2 == 1 { found.push(fact) }
  }

  found
}

fn Lamps.deduce(self, known: [Bool], technique: Int, sums: [Int]) -> Deduction? {
  var mask = 0, premises = copy sums, conclusions = List<Int>()
  for sum in sums {
    if not known[sum] { return none }
    mask ^= @masks[sum]
  }

  for lamp in 0..@count {
    if (mask & (1 << lamp)) == 0 { continue }
    if known[lamp] { premises.push(lamp) } else { conclusions.push(lamp) }
  }

  if conclusions.size == 1 { Deduction { technique, premises, conclusions } } else { none }
}

pub Lamps is Solver {
  fn find_rival(self, _rules: Rules, given: [Bool]) -> Uniqueness {
    lit = @solutions(given).get(1) else return :unique
    :rival(@false_facts(lit))
  }

  // This prefers the harder technique, as a caller's solver may.
  fn next_deduction(self, _rules: Rules, known: [Bool], techniques: [Int]) -> Deduction? {
    if techniques.has(two_sums) {
      for a in @count..@masks.size {
        for b in @count..a {
          if @deduce(known, two_sums, [b, a]) is some(found) { return found }
        }
      }
    }

    if techniques.has(one_sum) {
      for a in @count..@masks.size {
        if @deduce(known, one_sum, [a]) is some(found) { return found }
      }
    }

    none
  }
}

// Facts 0 to 3 are the lamps, and 4 to 9 are these sums. Each is in a group of its own.
pub const four_lamps = Lamps.new(4, [0b0011, 0b0111, 0b0110, 0b1100, 0b1110, 0b1011])
pub const four_facts = four_lamps.facts(at => :in_group(at))

// The test provides the lamps as its solver, and the facts too if they aren't `four_lamps`.
pub fn thin_lamps(
  target: Target,
  facts: [Fact] = four_facts,
  seed: u64 = 1,
  max_swaps: u32 = 0,
  lesson: Lesson = Lesson {},
  blanks: [Int] = [],
) -> Puzzle {
  techniques = [easy, hard]
  thin(Rules(0), Request { facts, techniques, target, max_swaps, seed, lesson, blanks })
}
