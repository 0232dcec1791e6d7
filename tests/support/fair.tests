// Checks a puzzle of lamps by brute force, with nothing of the library's.

import /hints { Technique }
import /thinner { Puzzle, Request }
import ./lamps { Lamps }

pub fn expect_fair(lamps: Lamps, request: Request, puzzle: Puzzle) {
  expect lamps.solutions(puzzle.given) == [0]

  var known = copy puzzle.given, total = 0
  for hint in puzzle.hints {
    expect request.techniques.has(Technique { id: hint.deduction.technique, cost: hint.cost })
    expect hint.deduction.premises.all(fact => known[fact])
    for fact in hint.deduction.conclusions { known[fact] = true }
    total += hint.cost
  }

  expect not known[..lamps.count].has(false)
  expect puzzle.hints.map(hint => hint.is_needed) == traced_from_answer(lamps, puzzle)
  expect puzzle.difficulty == total
  expect (puzzle.verdict == :too_easy) == (total < request.target.easiest)
  expect (puzzle.verdict == :too_hard) == (total > request.target.hardest)

  for at, fact in request.facts {
    first = request.facts.find_where(other => other.clue == fact.clue) else panic("it's there")
    expect puzzle.given[at] == match fact.clue {
      :hidden => false
      :fixed => true
      :in_group(_) => puzzle.given[first]
    }
  }
}

// Follows each lamp back to the clues, and flags the hints on the way.
fn traced_from_answer(lamps: Lamps, puzzle: Puzzle) -> List<Bool> {
  var flags = puzzle.hints.map(_ => false), waiting = List.filled_by(lamps.count, lamp => Int(lamp))
  while waiting.pop() is some(fact) {
    if puzzle.given[fact] { continue }
    first = puzzle.hints.find_where(hint => hint.deduction.conclusions.has(fact))
      else panic("some hint concludes it")

    flags[first] = true
    waiting.extend(puzzle.hints[first].deduction.premises)
  }

  flags
}
