# Reviews

## 2027-01-08, of 8615ee6
**No bug was found.**

### What was tried
All of it went through the C interface of a release build.

- **The sample:** 1,150 random mixes of level, target, lesson and blanks, 150 of them under sanitizers. The
  solver in test/pages.py checked each page, and found a second solution behind each refusal. Reversing and
  repeating the blanks changed nothing. Some 9,000 more runs, with 16×16 grids among them, bore out
  README.md's difficulties and times.
- **The library:** 400,000 small random requests, compared with a separate model. They had tied, zero and
  huge costs, extreme ids and ranges, empty lists, solvers that give up, and blanks of every kind. Each
  problem, sheet, needed flag and verdict agreed, and no puzzle on target had a group to spare.
- **Size:** 10,000 groups took 5 s, a million facts that were nearly all blanks took 0.3 s, and 300,000 swaps
  on a sudoku took 171 s and 12 MB.
- **Calls:** 16 threads at once, a call from inside a solver, and 402 limits on the heap. Each gave the same
  puzzle, or said that it was out of memory.

### For the owner to decide
Each of these is allowed by a ticket, README.md or NOTES.md, but could hurt a user.

1. **Should a contest's page carry its answer?** `circle sudoku easy 1 --blank r5c5` shows "?" in the grid,
   and ten lines below it, "2. r5c5 is 3". The ticket asks for that hint, but nothing prints the grid alone.
   A prize cell may also take no work: it's the very first hint of `circle sudoku hard 15 --blank r9c9`.
2. **Should a problem say when the blanks are to blame?** README.md's three cells, with the blanks 0, 1 and 2,
   fail with "the puzzle has a second solution even with every clue given". No clue was given, and the ticket
   asks that the problem "says why". The sample adds a line about blanks, but the circle's own program would
   seem to have a faulty solver. Two blanks can do it: `circle sudoku easy 16 --blank r4c1 --blank r6c1`.
3. **Should a gentle lesson be reached more often?** `circle sudoku medium SEED 0 200 --use only-number 1 2
   --clues 45 50` misses for 27 of the seeds 1 to 40, and says so. Seed 1 is one of them, though its grid can
   meet the lesson: the library does so with its own seed set to 4, 5, 6 or 9.
4. **Should a miss count how far it's past a protective bound?** Take two clues, either of which is enough.
   One leads to the answer by nine steps that cost 1, and the other by one step that costs 5. With a target of
   0 to 4, 100 swaps and seed 2, the difficulty is 5. Add a quota of 1 to 99 for the cheap technique, and it's 9.
   That's no harder than with every clue given, but the member gets a harder puzzle for the lesson's sake.
5. **Is it enough to trust a deduction's premises?** With the "isn't" facts left out of the sample's premises,
   `sudoku hard 1` flags none of its four locked hints as needed, in place of three. A solver that reads cells
   off the solution, with no premises, gets "Target reached". Neither is reported.
