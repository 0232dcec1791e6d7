// Looks for a choice of clues that reaches the target.

part searching

import random
import ./draft { Draft, Setting, examine, is_fair, judge, was_worked_through }
import ./facts { Fact, Group, given_facts, groups_of, has_every_group }
import ./fairness
import ./faults
import ./goal { Goal, is_safer, keeps_to_bounds, reaches, safer_ranks_higher, standing_of }
import ./hints { Hint, Technique }
import ./memory { Memory }
import ./problem { Printable, Problem }
import ./protection { Standing }
import ./remembering { has_kept_up, is_wrong_answer }
import ./rivals { Rivals }
import ./solver { Rules, Solver }
import ./teaching

// One swap in this many is kept even though it loses ground, so that the search can leave a dead
// end.
const setback_odds = 20

pub type Search { goal: Goal, groups: List<Group>, memory: Memory, rng: random.Rng }

pub fn Search.new(facts: [Fact], take goal: Goal, seed: u64) -> Search {
  Search { goal, groups: groups_of(facts), memory: Memory(), rng: random.new(seed) }
}

// Returns the puzzle that the search starts from, even if it has too few clues for the lesson. If
// it's unfair, the problem says which clues were `printable`.
pub fn Search.keep_every_clue(edit self, setting: Setting, printable: Printable) -> Draft {
  proved require has_every_group(setting.facts, @groups)
  proved require @memory.rivals.found.is_empty() and @memory.called_unique.is_empty()

  // The solver has said just one thing about uniqueness, and the memory holds just that.
  claim if succeeds {
    @memory.rivals.found.is_empty() and @memory.called_unique == [result.given]
  }

  claim if succeeds {
    every Solver.find_rival(_, given) returned answer {
      answer is :unique and given == result.given
    }
  }

  claim if succeeds { is_fair(setting, result) }
  claim if succeeds { faults.answers_are_valid() }
  claim if fails problem {
    faults.solvers_showed(problem, setting.rules, setting.facts, setting.ladder.allowed)
      and faults.mentions_blanks_just_if(problem, printable is :all_but_blanks)
  }

  claim if succeeds {
    fairness.is_every_clue(setting.facts, result.given) and was_worked_through(result)
  }

  claim if succeeds and came_across_target(@goal) { reaches(@goal, result) }

  every_group = Set.of(@groups.map(group => group.number))
  match judge(setting, edit @memory, every_group, given_facts(setting.facts, every_group)) {
    :fair(full) => full
    :ambiguous => fail Problem.ambiguous(printable)
    :undecided => fail Problem.undecided(printable)
    :stuck => fail Problem.stuck(printable)
  }
}

// Returns a fair puzzle that's on target, or else the best one that was found.
pub fn Search.find_puzzle(edit self, setting: Setting, take full: Draft, max_swaps: u32) -> Draft {
  proved require fairness.is_every_clue(setting.facts, full.given)
  proved require full.given == given_facts(setting.facts, full.kept)

  // Each step of the search repeats these five, so that no caller's proof has to read its loops.
  claim if succeeds { has_kept_up(setting.facts, old @memory, @memory) }
  claim if succeeds { faults.answers_are_valid() }
  claim if fails problem { is_wrong_answer(problem, setting.facts, old @memory) }
  claim before judge(_, memory, _, _) {
    faults.answers_are_valid() and has_kept_up(setting.facts, old @memory, memory)
  }

  claim before Solver.find_rival(asked_of, given) {
    asked_of == setting.rules and is_worth_asking(given, setting.facts, old @goal, old @memory)
  }

  claim if succeeds { identical(result, old full) or is_fair(setting, result) }
  claim if succeeds { keeps_to_bounds(@goal, old full, result) }
  claim if succeeds and (came_across_target(@goal) or reaches(@goal, old full)) {
    reaches(@goal, result)
  }

  claim if succeeds { is_best_thinned(@goal, standing_of(@goal, result)) }
  claim if succeeds { is_safest_thinned(@goal, result.given, result.hints) }
  claim if succeeds and reaches(@goal, result) {
    needs_every_group(setting.rules, setting.facts, setting.ladder.allowed, @goal, result.given)
  }

  // Swapping goes on until the target is reached, the swaps are used up or no clue is left to swap.
  claim before Search.swap_clues(_, _, _) {
    not came_across_target(old @goal) and not reaches(old @goal, old full)
  }

  claim Search.swap_clues.calls.size <= max_swaps
  claim if succeeds and not reaches(@goal, result) { ran_out_of_swaps(max_swaps) }

  var current = @remove_clues(setting, full)
  var best = copy current
  for swaps in 0..max_swaps {
    invariant is_thinned_from(old full, setting, @goal, best)
      and is_thinned_from(old full, setting, @goal, current)
    invariant is_best_thinned(@goal, standing_of(@goal, best))
    invariant if came_across_target(@goal) or reaches(@goal, current) { reaches(@goal, best) }
    invariant Search.swap_clues.calls.size == swaps
    invariant every Search.remove_clues(_, _, _) returned thinned {
      fairness.respects_groups(setting.facts, thinned.given)
    }

    invariant has_kept_up(setting.facts, old @memory, @memory)
    invariant faults.answers_are_valid()

    if @goal.verdict(best) is :on_target or current.kept.is_empty() { break }
    swapped = @swap_clues(setting, current) else continue
    next = @remove_clues(setting, swapped)
    prove keeps_to_bounds(@goal, old full, next)
    if @goal.prefers(next, best) { best = next }

    is_setback = @goal.prefers(current, next)
    if not is_setback or @rng.below(setback_odds) == 0 { current = next }
  }

  proof safer_ranks_higher(@goal, setting.facts, old full, best)
  best
}

// Tries to remove each group, in a random order. Difficulty can fall as well as rise when a clue
// goes, so each removal that leaves the puzzle on target gives the refused groups another try.
fn Search.remove_clues(edit self, setting: Setting, take start: Draft) -> Draft {
  proved require start.given == given_facts(setting.facts, start.kept)
  claim if succeeds { identical(result, old start) or is_fair(setting, result) }
  claim if succeeds { has_kept_up(setting.facts, old @memory, @memory) }
  claim if succeeds { faults.answers_are_valid() }
  claim if fails problem { is_wrong_answer(problem, setting.facts, old @memory) }
  claim before judge(_, memory, _, _) {
    faults.answers_are_valid() and has_kept_up(setting.facts, old @memory, memory)
  }

  claim before Solver.find_rival(asked_of, given) {
    asked_of == setting.rules and is_worth_asking(given, setting.facts, old @goal, old @memory)
  }

  claim if succeeds { keeps_to_bounds(@goal, old start, result) }

  claim if succeeds and (came_across_target(@goal) or reaches(@goal, old start)) {
    reaches(@goal, result)
  }

  claim if succeeds and reaches(@goal, result) {
    needs_every_group(setting.rules, setting.facts, setting.ladder.allowed, @goal, result.given)
  }

  var current = start, order = current.kept.keys()
  @rng.shuffle(edit order)
  var waiting = Deque.of(order), refused = List<Int>()
  while waiting.pop_front() is some(number) {
    invariant identical(current, old start) or is_fair(setting, current)
    invariant keeps_to_bounds(@goal, old start, current)
    invariant if came_across_target(@goal) or reaches(@goal, old start) { reaches(@goal, current) }

    invariant has_kept_up(setting.facts, old @memory, @memory)
    invariant faults.answers_are_valid()
    invariant every group in current.kept { waiting.has(group) or refused.has(group) }
    invariant if reaches(@goal, current) {
      every group in refused {
        has_to_stay(
          group, setting.rules, setting.facts, setting.ladder.allowed, @goal, current.given,
        )
      }
    }

    decreases (waiting.size + refused.size, waiting.size)

    var kept = copy current.kept
    _ = kept.swap_remove(number)
    prove every group in kept { waiting.has(group) or refused.has(group) }
    finding = examine(setting, edit @memory, kept, @goal.lesson.least_clues())
    if finding is some(:fair(thinner)) and @goal.allows_removal(current, thinner) {
      current = thinner
      if @goal.verdict(current) is :on_target {
        for at, again in refused {
          invariant every group in kept { waiting.has(group) or refused[at..].has(group) }

          waiting.push_back(again)
        }

        refused.clear()
      }
    } else {
      refused.push(number)
    }
  }

  current
}

// Takes out one group, and puts others back until the puzzle is fair again and hasn't overshot.
// Returns none if the others can't make up for it.
fn Search.swap_clues(edit self, setting: Setting, current: Draft) -> Draft? {
  claim if succeeds and result is some(draft) { is_fair(setting, draft) }
  claim if succeeds and result is some(draft) { keeps_to_bounds(@goal, current, draft) }
  claim if succeeds { has_kept_up(setting.facts, old @memory, @memory) }
  claim if succeeds { faults.answers_are_valid() }
  claim if fails problem { is_wrong_answer(problem, setting.facts, old @memory) }
  claim before judge(_, memory, _, _) {
    faults.answers_are_valid() and has_kept_up(setting.facts, old @memory, memory)
  }

  claim before Solver.find_rival(asked_of, given) {
    asked_of == setting.rules and is_worth_asking(given, setting.facts, old @goal, old @memory)
  }

  claim if succeeds and came_across_target(@goal) and not reaches(@goal, current) {
    result is some(draft) and reaches(@goal, draft)
  }

  var spare = @groups.filter(group => not current.kept.has(group.number))
  @rng.shuffle(edit spare)

  var kept = copy current.kept
  _ = kept.swap_remove(try @rng.choice(kept.keys()))
  loop {
    invariant has_kept_up(setting.facts, old @memory, @memory)
    invariant faults.answers_are_valid()
    invariant if came_across_target(@goal) { reaches(@goal, current) }
    decreases spare.size

    finding = examine(setting, edit @memory, kept, @goal.lesson.least_clues())
    if finding is some(:fair(draft)) and @goal.allows(current, draft) { return draft }

    at = try choose_replacement(@memory.rivals, given_facts(setting.facts, kept), spare)
    kept.add(spare.swap_remove(at).number)
  }
}

// Returns the position of the group that defeats the most surviving rivals, or none if no group
// would help. If no rival is in the way, any group may help.
fn choose_replacement(rivals: Rivals, given: [Bool], spare: [Group]) -> Size? {
  survivors = rivals.survivors(given)
  at = try spare.find_max_by(group => rivals.count_defeated(survivors, group.clues))
  is_useful = survivors.is_empty() or rivals.count_defeated(survivors, spare[at].clues) > 0
  if is_useful { at } else { none }
}
