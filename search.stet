// Looks for a choice of clues that reaches the target.

import random
import ./draft { Draft, Setting, examine }
import ./facts { Group, groups_of }
import ./problem { Problem }
import ./rivals { Rivals }
import ./target { Target }

type Search { target: Target, groups: List<Group>, rivals: Rivals, rng: random.Rng }

// Returns the first fair puzzle that's on target, or else the best one that was found.
pub fn find_puzzle(setting: Setting, target: Target, seed: u64) -> Draft {
  var search = Search {
    target,
    groups: groups_of(setting.facts),
    rivals: Rivals(setting.facts.size),
    rng: random.new(seed),
  }

  full = search.keep_every_clue(setting)
  best = search.remove_clues(setting, full)

  // A rival that was found later may show that the solver was wrong to call this puzzle unique.
  if not search.rivals.survivors(best.given).is_empty() { fail Problem.contradiction }
  best
}

fn Search.keep_every_clue(edit self, setting: Setting) -> Draft {
  every_group = Set.of(@groups.map(group => group.number))
  match examine(setting, edit @rivals, every_group) {
    :fair(full) => full
    :ambiguous => fail Problem.ambiguous
    :undecided => fail Problem.undecided
    :stuck => fail Problem.stuck
  }
}

// Removes each group that can be spared, in a random order, until the puzzle is on target. One pass
// is enough, since a group that's needed now is still needed once others have gone.
fn Search.remove_clues(edit self, setting: Setting, take start: Draft) -> Draft {
  var current = start, order = current.kept.keys()
  @rng.shuffle(edit order)
  for number in order {
    if @target.verdict(current.difficulty) is :on_target { break }
    var kept = copy current.kept
    _ = kept.swap_remove(number)
    :fair(thinner) = examine(setting, edit @rivals, kept) else continue
    if thinner.difficulty <= @target.ceiling(current.difficulty) { current = thinner }
  }

  current
}
