# Notes

## Rules that must always hold
A puzzle is "on target" if its difficulty is in range and the whole of any lesson is met. "Every clue" means
every clue that can still be printed, which leaves out each group that has a blank.

1. A puzzle that I'm given has exactly one solution, according to the circle's own program.
2. I can finish it with only the techniques that were allowed, and the hints take me to the end.
3. No hint relies on anything but the printed clues and the hints before it.
4. The difficulty that's stated is the difficulty of the sheet. I'm told that the target is reached exactly
   when the puzzle is on target, and otherwise I'm told every part that isn't met.
5. The needed hints alone, in order, finish the puzzle from its clues, and no other hint counts as practice.
6. The clues of a symmetric group are all printed or all left out, and a fixed clue is always printed.
7. A fact that I ask to leave blank is never printed, whether or not the target is reached.
8. Thinning never takes a puzzle that's on target off it.
9. If my puzzle is on target, I can't strike out any one group of its clues and still have a fair puzzle
   that's on target.
10. The hardest difficulty, each quota's most and the least clues are bounds that protect the member. No
    removal or swap takes a puzzle past one, or further past it, so mine is only past one if it's at least
    as far past it with every clue given. Of two thinned puzzles, I never get one that's further past a
    bound if the other is no further past any.
11. Neither solver is asked about a choice with fewer than my least clues, unless it has every clue.
12. A wrong answer from the circle's solvers crashes nothing if it's of the header's types, and the call
    fails with it if it can be seen. README.md lists the ones that can, under what's checked on every call.

## Other rules
- A step that leads nowhere counts toward the difficulty, since a member who works the puzzle can't tell
  beforehand.
- Until the whole lesson is met, a removal or a swap may leave the puzzle too easy. But a group that could
  be spared stays if more needed hints would be lacking without it, unless its going gains ground on a
  protective bound.
- A puzzle that's on target needn't have the fewest clues, or be the hardest in the range, since a group
  that can be spared goes even if that makes it easier. If no group can go, as with a target of 0 to 0, it
  may be a finished grid.
- A swap takes out one group, puts back as many others as fairness and the protective bounds need, and then
  thins again. It counts against `max_swaps` even if it comes to nothing.
- The search needn't add a clue without taking one out.
- A choice of clues that the solver gives up on doesn't count as fair, and the search goes on. A solver may
  be asked the same question again, even one that it gave up on.
- Of several faults in a request, the first is reported, in the order of the target, the techniques, the
  clues, each quota, each blank that isn't a fact and each blank that's a fixed clue.
- On the sample's page for a contest, a prize cell may be the first hint.
- To the sample, a cell is spelled just as the hints spell it, so `R5C5` and `r05c5` are bad options. So are
  a second `--clues` and a negative end of a lesson's range.
