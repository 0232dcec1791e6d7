# Notes

## Rules that must always hold
A puzzle is "on target" if its difficulty is in range and the whole of any lesson is met. "Every clue" means
every clue that can still be printed, which leaves out each group that has a blank.

1. A puzzle that I'm given has exactly one solution, according to the circle's own program.
2. I can finish it with only the techniques that were allowed, and the hints take me to the end.
3. No hint relies on anything but the printed clues and the hints before it.
4. The difficulty that's stated is the difficulty of the sheet, and if it misses the target, I'm told.
5. The clues of a symmetric group are all printed or all left out, and a fixed clue is always printed.
6. A wrong answer from the circle's solvers is reported, if it can be seen, and crashes nothing. This
   covers only answers that are of the header's types.
7. If my puzzle is on target, I can't strike out any one group of its clues and still have a fair puzzle
   that's on target.
8. Thinning never takes a puzzle that's on target off it.
9. I'm told that the target is reached exactly when the difficulty and my whole lesson are met, and
   otherwise I'm told every part that isn't.
10. The needed hints alone, in order, finish the puzzle from its clues, and no other hint counts as
    practice.
11. Chasing one part of my request never takes the puzzle past a bound that protects the member, or further
    past it. Those are the hardest difficulty, each quota's most and the least clues.
12. A fact that I ask to leave blank is never printed, whether or not the target is reached.
13. Of two thinned puzzles, I never get one that's further past a protective bound if the other is no further
    past any.
14. No time is spent working through a choice with fewer than my least clues, unless it has every clue.

## Other rules
- The caller gives each technique a cost. The puzzle is worked through, always with the cheapest technique
  that gets anywhere, and its difficulty is the total cost of those hints. A step that leads nowhere
  counts, since a member who works the puzzle can't tell beforehand.
- Of the puzzles that were fully thinned, a miss is the one that's past the fewest protective bounds. Ties
  go to the least far above the hardest difficulty, then the fewest hints over the quotas' mosts in all,
  then the fewest needed hints lacking in all, and then the fewest clues too many. After that it falls on
  the easy side: it's the hardest that isn't above the target, even if a harder one is nearer.
- A puzzle is only past a protective bound if it's at least as far past that one with every clue given.
  Rule 11 holds of each removal and each swap.
- Until the whole lesson is met, a removal or a swap may leave the puzzle too easy. But a group that could
  be spared stays if more needed hints would be lacking without it, unless its going gains ground on a
  protective bound.
- Once a puzzle is on target, swapping stops and thinning goes on. A group is removed whenever the puzzle
  without it is fair and on target, whether that makes it harder, easier or neither, and even if it
  couldn't go earlier. The result needn't have the fewest clues, or be the hardest in the range. If no
  group can go, as with a target of 0 to 0, it may be a finished grid.
- A swap takes out one group, puts back as many others as fairness and rule 11 need, and then thins again.
  It counts against `max_swaps` even if it comes to nothing.
- The search needn't add a clue without taking one out, and it stops if there's none left to take out. It
  may miss a target that could be reached, or a lesson that could be met, so long as it says so.
- A puzzle that's unfair with every clue given is refused, with the same kind of problem whether or not it's
  the blanks that make it so. Its words mention the blanks just if they keep a clue from being printed.
- A choice of clues that the solver gives up on doesn't count as fair, and the search goes on.
- A solver may be asked the same question again, even one that it gave up on.
- Rule 14 covers both solvers: no rival is looked for in such a choice either.
- The wrong answers that can be seen (rule 6) are one that doesn't suit its own question, a rival that fits
  clues that were called unique, and a step by a technique that has just got nowhere. A deduction isn't
  compared with the rivals.
- A deduction may repeat known facts, but has to conclude at least one new one.
- A deduction's premises are trusted to be complete.
- A call fails if the target is empty, if a technique is listed twice, or if a rival fits any clues that
  the solver had called unique, even ones that weren't going to be returned.
- A call also fails, before any solver is asked, if a range in the lesson is empty, or a quota's technique
  isn't allowed or has an earlier quota. Of several faults in a request, the first is reported, in the
  order of the target, the techniques, the clues, each quota, each blank that isn't a fact and each blank
  that's a fixed clue.
- A blank keeps its whole group from being printed, and a call fails before any solver is asked if a blank
  is a fixed clue. Nothing else would keep both rule 5 and rule 12.
- The sample prints the hints under a contest's grid, and a prize cell may be the first hint.
- To the sample, a cell is spelled just as the hints spell it, so `R5C5` and `r05c5` are bad options.
- The ends of a lesson's ranges are unsigned, so they can't be negative. To the sample, a negative one is
  a bad option, and so is a second `--clues`.
- A solver can't give up on a technique by answering none. If it then uses that technique when a dearer
  one is offered, the call fails.
