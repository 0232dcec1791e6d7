// A generated puzzle that may get harder, easier, stuck or unstuck as any group goes, and a model
// of how each of its choices of clues stands.

import /facts { Fact }
import /lesson { Lesson }
import /solver { Deduction, Rules, Solver, Uniqueness }
import /target { Target }
import /thinner { Puzzle, Request, thin }
import ./shorthand { clues, numbered_by_cost }

// Here a choice of groups has one bit for each of the four.
type FalseGroups = Int where 1 <= it < 16
type FewRivals = List<FalseGroups> where it.size <= 2

// The cost of the one step that finishes a choice of clues. There's no technique for 6, so that
// choice is stuck, and 7 stands for a choice that the solver gives up on.
type Outcome = Int where 0 <= it <= 7
pub type Cost = Int where 0 <= it <= 5

// Facts 0 to 7 are clues, with `at` in group `at % 4`, and fact 8 is the answer.
pub type Arbitrary { with_every_clue: Cost, with_fewer: [Outcome; 15], rivals: FewRivals }

fn Arbitrary.outcome(self, choice: Int) -> Int {
  if choice == 15 { @with_every_clue } else { @with_fewer[choice] }
}

pub fn choice_of(given: [Bool]) -> Int {
  [0, 1, 2, 3].sum(group => if given[group] { 1 << group } else { 0 })
}

Arbitrary is Solver {
  fn find_rival(self, _rules: Rules, given: [Bool]) -> Uniqueness {
    choice = choice_of(given)
    if @outcome(choice) == 7 { return :gave_up }
    groups = @rivals.first_where(groups => (groups & choice) == 0) else return :unique
    :rival([0, 1, 2, 3].filter(group => (groups & (1 << group)) != 0))
  }

  fn next_deduction(self, _rules: Rules, known: [Bool], techniques: [Int]) -> Deduction? {
    technique = @outcome(choice_of(known))
    if not techniques.has(technique) { return none }
    Deduction { technique, premises: [], conclusions: [8] }
  }
}

pub fn Arbitrary.is_on_target(self, choice: Int, target: Target) -> Bool {
  @rivals.all(groups => (groups & choice) != 0)
    and target.easiest <= @outcome(choice) <= target.hardest
}

pub fn Arbitrary.thin(
  self,
  target: Target,
  seed: u64,
  max_swaps: u32,
  lesson: Lesson = Lesson {},
) -> Puzzle {
  facts = List.filled_by(9, at => Fact {
    clue: if at < 8 { :in_group(at % 4) } else { :hidden },
    is_answer: at == 8,
  })

  techniques = numbered_by_cost([0, 1, 2, 3, 4, 5])
  with Solver = self {
    thin(Rules(0), Request { facts, techniques, target, max_swaps, seed, lesson })
  }
}

// How a fair choice of groups stands against a request, worked out with nothing of the library's.
// `past` says how far it's past each bound that protects the member.
pub data Standing { past: List<Int>, lacking: Int, extra_clues: Int }

pub fn Arbitrary.standing(self, choice: Int, target: Target, lesson: Lesson) -> Standing {
  difficulty = @outcome(choice)
  printed = 2 * Int(u64(choice).count_ones())
  range = lesson.clues else clues(0, 8)
  var past: List<Int> = [difficulty - target.hardest, Int(range.least) - printed], lacking = 0
  for wanted in lesson.quotas {
    used = if wanted.technique == difficulty { 1 } else { 0 }
    past.push(used - Int(wanted.hints.most))
    lacking += max(Int(wanted.hints.least) - used, 0)
  }

  extra_clues = max(printed - Int(range.most), 0)
  Standing { past: past.map(amount => max(amount, 0)), lacking, extra_clues }
}

pub fn Arbitrary.reaches(self, choice: Int, target: Target, lesson: Lesson) -> Bool {
  standing = @standing(choice, target, lesson)
  @is_on_target(choice, target)
    and standing.past.sum() + standing.lacking + standing.extra_clues == 0
}
