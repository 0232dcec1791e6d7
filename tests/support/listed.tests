// Puzzles that are small enough to write out, whose solver knows just the rivals and steps listed.

import /facts { Clue, Fact }
import /hints { Technique }
import /lesson { Lesson }
import /solver { Deduction, Rules, Solver, Uniqueness }
import /target { Target }
import /thinner { Puzzle, Request, thin }
import ./shorthand { numbered_by_cost }

pub data Listed {
  facts: List<Fact>,
  techniques: List<Technique>,
  rivals: List<List<Int>>,
  steps: List<Deduction>,
}

Listed is Solver {
  fn find_rival(self, _rules: Rules, given: [Bool]) -> Uniqueness {
    rival = @rivals.first_where(false_facts => not false_facts.any(fact => given[fact]))
      else return :unique

    :rival(rival)
  }

  fn next_deduction(self, _rules: Rules, known: [Bool], techniques: [Int]) -> Deduction? {
    @steps.first_where(
      step => techniques.has(step.technique)
        and step.premises.all(fact => known[fact])
        and step.conclusions.any(fact => not known[fact])
    )
  }
}

pub fn Listed.thin(
  self,
  target: Target,
  seed: u64,
  lesson: Lesson = Lesson {},
  blanks: [Int] = [],
  max_swaps: u32 = 100,
) -> Puzzle {
  Listed { facts, techniques, .. } = self
  with Solver = self {
    thin(Rules(0), Request { facts, techniques, target, max_swaps, seed, lesson, blanks })
  }
}

pub fn Listed.with_cost(self, cost: u32) -> Listed {
  Listed { ..self, techniques: @techniques.map(technique => Technique { ..technique, cost }) }
}

pub fn Listed.with_hidden_fact(self, is_answer: Bool) -> Listed {
  Listed { ..self, facts: @facts + [Fact { clue: :hidden, is_answer }] }
}

// The cells hold the same value, and technique 0 copies it from one to the next.
pub fn cells(roles: [Clue]) -> Listed {
  every_cell = List.filled_by(roles.size, cell => Int(cell))
  Listed {
    facts: roles.map(clue => Fact { clue, is_answer: true }),
    techniques: [Technique { id: 0, cost: 5 }],
    rivals: [every_cell],
    steps: every_cell.map(cell => step(0, [cell], [(cell + 1) % roles.size])),
  }
}

// This is the README's puzzle.
pub const three_cells = cells([:in_group(0), :in_group(1), :in_group(2)])

pub const five_cells = cells([:fixed, :in_group(1), :in_group(1), :in_group(2), :in_group(2)])

// The facts are A, B, X and Y, and X is the answer. The difficulty is 1 if A is given, 9 with B
// alone, which leads to a needless step, and 5 with neither.
pub fn detour(clue_a: Clue) -> Listed {
  roles = [clue_a, :in_group(1), :hidden, :hidden]
  Listed {
    facts: List.filled_by(4, at => Fact { clue: roles[at], is_answer: at == 2 }),
    techniques: numbered_by_cost([1, 4, 5]),
    rivals: [],
    steps: [step(1, [0], [2]), step(4, [1], [3]), step(5, [], [2])],
  }
}

// The facts are A, W, X, Y and Z. A is a fixed clue, and Z is the answer, which follows from the
// fact that's named.
pub fn dead_ends(z_follows_from: Int) -> Listed {
  Listed {
    facts: List.filled_by(5, at => Fact {
      clue: if at == 0 { :fixed } else { :hidden },
      is_answer: at == 4,
    }),
    techniques: numbered_by_cost([1, 2, 3]),
    rivals: [],
    steps: [
      step(1, [0], [1]),
      step(1, [1], [2]),
      step(2, [0], [1, 3]),
      step(3, [z_follows_from], [4]),
    ],
  }
}

// The facts are the clues A and B, then C1 to C8, and X, which is the answer. Technique 1 leads
// from A through each C to X, and technique 5 leads from B to the fact that's named.
pub fn shortcut(b_gives: Int) -> Listed {
  var steps: List<Deduction> = [step(5, [1], [b_gives]), step(1, [0], [2])]
  for at in 2..10 { steps.push(step(1, [at], [at + 1])) }

  Listed {
    facts: List.filled_by(11, at => Fact {
      clue: if at < 2 { :in_group(at) } else { :hidden },
      is_answer: at == 10,
    }),
    techniques: numbered_by_cost([1, 5]),
    rivals: [[0, 1]],
    steps,
  }
}

fn step(technique: Int, premises: [Int], conclusions: [Int]) -> Deduction {
  Deduction { technique, premises, conclusions }
}
