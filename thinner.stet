// Thins the clues of a solved puzzle until it reaches a chosen difficulty, and meets any lesson.

// A panic would end the caller's process, so each index and sum has to be proved.
must only panic explicitly

import ./blanks { hide_blanks, what_is_printable }
import ./draft { Setting, judge }
import ./facts { Fact }
import ./fairness
import ./faults
import ./goal { Goal }
import ./hints { Hint, Ladder, Technique, write_hints }
import ./lesson { Lesson }
import ./problem { Problem }
import ./protection
import ./remembering { remembers_everything }
import ./search {
  Search, came_across_target, is_best_thinned, is_safest_thinned, needs_every_group,
  ran_out_of_swaps,
}
import ./solver { Rules, Solver }
import ./target { Target, Verdict }
import ./teaching
import ./withholding

// No other export can get around what `thin` claims of its questions.
claim never uses Solver.find_rival except [thin]
claim never uses Solver.next_deduction except [thin]

pub data Request {
  // One entry for each fact, in the order of their numbers.
  facts: [Fact],
  // The techniques that the puzzle may need, in any order.
  techniques: [Technique],
  target: Target,
  // How many swaps to try, once no more clues can be removed, before settling for a miss.
  max_swaps: u32,
  // The same request, with the same answers from the solvers, gives the same puzzle.
  seed: u64,
  // A number of clues, and quotas of hints, that the puzzle also has to meet to be on target.
  lesson: Lesson = Lesson {},
  // The numbers of facts that aren't to be printed, in any order. Nor is the rest of their groups.
  blanks: [Int] = [],
}

pub data Puzzle {
  // One flag for each fact, which says whether to print it as a clue.
  given: List<Bool>,
  // The steps that finish the puzzle, in order.
  hints: List<Hint>,
  // The total cost of the hints.
  difficulty: Int,
  verdict: Verdict,
  // The verdict as a sentence, and then one for each part of the lesson that isn't met.
  statement: Text,
}

// Returns a fair puzzle, even if it misses the target, so look at its verdict.
export fn thin(rules: Rules, request: Request) -> Puzzle fails Problem {
  spec asked = Goal { target: request.target, lesson: request.lesson }

  // "Every clue" means every clue that can still be printed.
  spec printable_facts = withholding.still_printable(request.facts, request.blanks)

  // A valid request gets a puzzle if the solvers are sound, and an invalid one never does.
  spec is_valid = request.target.easiest <= request.target.hardest
    and request.techniques.all_distinct(technique => technique.id)
    and teaching.is_valid(request.lesson, request.techniques)
    and withholding.are_valid(request.blanks, request.facts)

  claim if is_valid and faults.solvers_are_sound(rules, printable_facts, request.techniques) {
    succeeds
  }

  claim if succeeds { is_valid }

  // No solver is asked about an invalid request.
  claim before Solver.find_rival(_, _) { is_valid }
  claim before Solver.next_deduction(_, _, _) { is_valid }

  // It has exactly one solution, according to the caller.
  claim if succeeds { fairness.was_called_unique(rules, result.given) }
  claim if succeeds { not fairness.has_known_rival(result.given) }

  // The hints finish it, with only the allowed techniques.
  claim if succeeds { fairness.finishes(request.facts, result.given, result.hints) }
  claim if succeeds { fairness.only_uses(request.techniques, result.hints) }

  // Each hint relies only on the clues and on earlier hints.
  claim if succeeds { fairness.never_looks_ahead(result.given, result.hints) }
  claim if succeeds { fairness.came_from_solver(rules, result.given, result.hints) }

  // No hint is dearer than it has to be or comes after the end, which would overstate the
  // difficulty.
  claim if succeeds {
    fairness.stops_when_finished(request.facts, result.given, result.hints)
  }

  claim if succeeds {
    fairness.uses_cheapest(rules, request.techniques, result.given, result.hints)
  }

  // Nor is a hint cheaper than what the solver needed to find it, which would understate it.
  claim if succeeds {
    fairness.needs_nothing_dearer(request.techniques, result.given, result.hints)
  }

  // Each hint says whether it's needed, and the needed ones alone finish the puzzle.
  claim if succeeds {
    fairness.marks_what_is_needed(request.facts, result.given, result.hints)
  }

  claim if succeeds {
    fairness.needed_hints_finish(request.facts, result.given, result.hints)
  }

  // The difficulty is that of the sheet, and a miss is never passed off as a success.
  claim if succeeds {
    result.difficulty == result.hints.sum(hint => Int(hint.cost))
  }

  claim if succeeds {
    (result.verdict is :too_easy) == (result.difficulty < request.target.easiest)
      and (result.verdict is :too_hard) == (result.difficulty > request.target.hardest)
      and result.statement.starts_with("Target missed") == (result.verdict is not :on_target)
  }

  // The target is reached just if the difficulty and the whole lesson are met, and the statement
  // gives every part that isn't.
  claim if succeeds {
    (result.verdict is :on_target)
      == teaching.is_on_target(asked, result.given, result.hints, result.difficulty)
  }

  claim if succeeds {
    fairness.states_plainly(
      result.statement,
      result.difficulty,
      request.target,
      teaching.meets(request.lesson, result.given, result.hints),
      teaching.complaints(request.lesson, result.given, result.hints),
    )
  }

  // Nobody gets a harder puzzle than they asked for, unless it's that hard with every clue given.
  // The same goes for too few clues, and for too many hints by a technique.
  claim if succeeds {
    protection.is_as_far_past_with_every_clue(
      rules, printable_facts, request.techniques, asked, result.given, result.hints,
    )
  }

  // A puzzle that's on target is never passed over, and a miss is the best that was thinned.
  claim if succeeds and came_across_target(asked) { result.verdict is :on_target }
  claim if succeeds {
    is_best_thinned(
      asked,
      protection.standing(asked, result.given, result.hints, result.difficulty),
    )
  }

  // It was fully thinned. However misses are ranked, it's no further past a protective bound than
  // another thinned puzzle, if that one is no further past any.
  claim if succeeds { is_safest_thinned(asked, result.given, result.hints) }

  // If it's on target, no one group can be struck out and leave a fair puzzle that's on target.
  claim if succeeds and result.verdict is :on_target {
    needs_every_group(rules, printable_facts, request.techniques, asked, result.given)
  }

  // The search doesn't settle for a miss while the request allows more swaps.
  claim if succeeds and result.verdict is not :on_target { ran_out_of_swaps(request.max_swaps) }

  // The pattern is kept, and nothing that's hidden is given away.
  claim if succeeds { fairness.respects_groups(request.facts, result.given) }

  // No blank is printed, whatever the verdict.
  claim if succeeds { withholding.prints_no_blank(request.blanks, result.given) }

  // An answer that doesn't suit its question is never passed over, wherever in the search it comes,
  // and nor is a rival that fits clues that were called unique.
  claim if succeeds { faults.answers_are_valid() }
  claim if succeeds { not faults.is_contradicted() }

  // Once a wrong answer can be seen, no other choice of clues is tried.
  claim before judge(_, memory, _, _) {
    remembers_everything(printable_facts, memory)
      and faults.answers_are_valid()
      and not faults.is_contradicted()
  }

  // A problem that's reported is true. If it's that the puzzle is unfair, it mentions the blanks
  // just if they keep a clue back. That part is far slower to prove as a claim of its own.
  claim if fails problem {
    match problem {
      :empty_target => request.target.easiest > request.target.hardest
      :repeated_technique(id) => request.techniques.count(technique => technique.id == id) > 1
      :empty_clue_range | :empty_quota(_) | :quota_not_allowed(_) | :repeated_quota(_) =>
        teaching.is_fault_of_lesson(problem, request.lesson, request.techniques)
      :no_such_blank(_) | :fixed_blank(_) =>
        withholding.is_fault_of_blanks(problem, request.blanks, request.facts)
      else => faults.solvers_showed(problem, rules, printable_facts, request.techniques)
    }
      and faults.mentions_blanks_just_if(
        problem,
        withholding.keeps_a_clue_back(request.facts, request.blanks),
      )
  }

  // The solvers get the caller's own pointer, and a flag for each fact, which C reads unchecked.
  // They're only asked about clues that could be printed, and techniques that are allowed.
  claim before Solver.find_rival(asked_of, given) {
    asked_of == rules and fairness.respects_groups(request.facts, given)
  }

  claim before Solver.next_deduction(asked_of, known, offered) {
    asked_of == rules and known.size == request.facts.size and every id in offered {
      any technique in request.techniques { technique.id == id }
    }
  }

  // No time is spent on clues that an earlier rival fits.
  claim before Solver.find_rival(_, given) { not fairness.has_known_rival(given) }

  // Nor is any spent on a choice with fewer than the least clues, unless it has every clue.
  spec least = teaching.least_clues(request.lesson)
  claim before Solver.find_rival(_, given) {
    teaching.has_enough_or_every_clue(printable_facts, least, given)
  }

  claim before write_hints(_, _, _, given) {
    teaching.has_enough_or_every_clue(printable_facts, least, given)
  }

  claim never uses Solver.next_deduction except [write_hints]

  claim terminates

  target = request.target
  if target.easiest > target.hardest { fail :empty_target }

  ladder = Ladder(request.techniques)
  request.lesson.check(request.techniques)
  facts = hide_blanks(request.facts, request.blanks)
  printable = what_is_printable(request.facts, request.blanks)
  setting = Setting { rules, facts, ladder }
  goal = Goal { target, lesson: request.lesson }

  var search = Search(facts, goal, request.seed)
  full = search.keep_every_clue(setting, printable)
  found = search.find_puzzle(setting, full, request.max_swaps)
  Puzzle {
    given: found.given,
    hints: found.hints,
    difficulty: found.difficulty,
    verdict: goal.verdict(found),
    statement: goal.statement(found),
  }
}

// Returns the problem in words.
export fn explain(problem: Problem) -> Text { problem.text() }
