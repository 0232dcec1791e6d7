# Notes

## Open questions
The spec is a brief, so these were decided here. The owner may want them otherwise.

- **What is difficulty?** The caller gives each technique a cost. The puzzle is worked through,
  always with the cheapest technique that gets anywhere, and its difficulty is the total cost of
  those steps. A target is a range of totals.
- **Should a step that leads nowhere count?** The sheet has every step that was taken, and each adds
  its cost. In 100 of the sample's hard sudoku, 156 of the 381 dearest steps weren't needed by any step
  toward the answer. Leaving those out would give shorter sheets and much lower difficulties.
- **Which puzzle comes back when the target is missed?** Of those that were fully thinned, the
  hardest that isn't above the target, even if a harder one is nearer, so that a beginner isn't handed
  more than was asked for. A puzzle is only too hard if it's already too hard with every clue given.
- **Does thinning stop the moment that the target is reached?** Swapping does. The groups that haven't
  been tried yet are still removed if the puzzle stays on target and gets no harder, so puzzles tend to
  land near the easy end of the range. So a target that starts at 0 gets a sudoku that's already filled
  in. Thinning could instead go on toward the hard end.
- **May the search add a clue without taking one out?** It doesn't, and it stops if there's none left to
  take out. So it can miss a target that only an extra clue would reach, however many swaps are allowed.
- **What if the puzzle is unfair even with every clue given?** The call fails, and returns no puzzle.
- **Which wrong answers "can be seen" (rule 6)?** One that doesn't suit its own question, a rival that
  fits clues that were called unique, and a step by a technique that has just got nowhere. A
  deduction that a known rival refutes is accepted, so a solver that peeks at the solution isn't
  caught. Refusing it would also refuse techniques that rely on there being one solution.
- **Does rule 6 cover an answer that isn't of the header's types?** Today a `kind` that the header
  doesn't list aborts the process, unless the call is inside `thinner_TRY`. It could be reported as a
  problem, but only by changing the type that every caller's solver returns.

## Rules that must always hold
1. A puzzle that I'm given has exactly one solution, according to the circle's own program.
2. I can finish it with only the techniques that were allowed, and the hints take me to the end.
3. No hint relies on anything but the printed clues and the hints before it.
4. The difficulty that's stated is the difficulty of the sheet, and if it misses the target, I'm told.
5. The clues of a symmetric group are all printed or all left out, and a fixed clue is always printed.
6. A wrong answer from the circle's solvers is reported, if it can be seen, and crashes nothing.

## Other rules
- A swap takes out one group, puts back as many others as fairness needs, and then thins again. It counts
  against `max_swaps` even if it comes to nothing.
- If the solver gives up on a choice of clues, that choice isn't used, and the search goes on.
- A deduction may repeat known facts, but has to conclude at least one new one.
- A call fails if the target is empty, if a technique is listed twice, or if a rival fits any clues that
  the solver had called unique, even ones that weren't going to be returned.
- A solver can't give up on a technique by answering none. If it then uses that technique when a dearer
  one is offered, the call fails.
