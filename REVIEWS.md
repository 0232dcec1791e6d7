# Reviews

## 2027-01-08, of 8615ee6
**No bug was found.**

### What was tried
All of it went through the C interface of a release build.

- **The sample:** 1,150 random mixes of level, target, lesson and blanks, 150 of them under sanitizers. The
  solver in test/pages.py checked each page, and found a second solution behind each refusal. Reversing and
  repeating the blanks changed nothing. Some 9,000 more runs, with 16×16 grids among them, bore out
  README.md's difficulties and times.
- **The library:** 400,000 small random requests, compared with a separate model. They had tied, zero and
  huge costs, extreme ids and ranges, empty lists, solvers that give up, and blanks of every kind. Each
  problem, sheet, needed flag and verdict agreed, and no puzzle on target had a group to spare.
- **Size:** 10,000 groups took 5 s, a million facts that were nearly all blanks took 0.3 s, and 300,000 swaps
  on a sudoku took 171 s and 12 MB.
- **Calls:** 16 threads at once, a call from inside a solver, and 402 limits on the heap. Each gave the same
  puzzle, or said that it was out of memory.

### For the owner to decide
Each of these is allowed by a ticket, README.md or NOTES.md, but could hurt a user.

1. **Should a contest's page carry its answer?** `circle sudoku easy 1 --blank r5c5` shows "?" in the grid,
   and ten lines below it, "2. r5c5 is 3". The ticket asks for that hint, but nothing prints the grid alone.
   A prize cell may also take no work: it's the very first hint of `circle sudoku hard 15 --blank r9c9`.
2. **Should a problem say when the blanks are to blame?** README.md's three cells, with the blanks 0, 1 and 2,
   fail with "the puzzle has a second solution even with every clue given". No clue was given, and the ticket
   asks that the problem "says why". The sample adds a line about blanks, but the circle's own program would
   seem to have a faulty solver. Two blanks can do it: `circle sudoku easy 16 --blank r4c1 --blank r6c1`.
3. **Should a gentle lesson be reached more often?** `circle sudoku medium SEED 0 200 --use only-number 1 2
   --clues 45 50` misses for 27 of the seeds 1 to 40, and says so. Seed 1 is one of them, though its grid can
   meet the lesson: the library does so with its own seed set to 4, 5, 6 or 9.
4. **Should a miss count how far it's past a protective bound?** Take two clues, either of which is enough.
   One leads to the answer by nine steps that cost 1, and the other by one step that costs 5. With a target of
   0 to 4, 100 swaps and seed 2, the difficulty is 5. Add a quota of 1 to 99 for the cheap technique, and it's 9.
   That's no harder than with every clue given, but the member gets a harder puzzle for the lesson's sake.
5. **Is it enough to trust a deduction's premises?** With the "isn't" facts left out of the sample's premises,
   `sudoku hard 1` flags none of its four locked hints as needed, in place of three. A solver that reads cells
   off the solution, with no premises, gets "Target reached". Neither is reported.

## 2027-01-08, a second review, of 6c51f00
**One bug was found, and it's of speed alone.** No wrong puzzle, hint or statement was seen.

### The bug: a lesson with many clues takes minutes where seconds would do
- **Input:** `circle giant hard 3 --use locked 3 4 --clues 140 150`, with `max_swaps` set to 10,000 for that
  level in a copy of hosts/c/circle.c. The library is unchanged. With the sample's own 50 swaps, this lesson
  misses in 2 s, so a caller who wants it would allow more.
- **The right answer:** its page in about 20 s or less. The same page, byte for byte, took 21 s when
  `find_rival` did all its usual work, but said `gave_up` in place of `unique` for fewer than 140 clues.
  Rule 11 means that no such choice could have been used.
- **What it did:** it took 212 s to reach the target, with a difficulty of 543. Of the 422,951 choices that
  `find_rival` is asked about for this page, 416,047 have fewer than 140 clues.
- A 9×9 shows it too. `sudoku hard 1 --use locked 3 4 --clues 40 45`, with 100,000 swaps, took 121 s in place
  of 27 s, for the same clues and statement. README.md gives a minute for that many swaps.

### What was tried
All of it went through the C interface of a release build.

- **Times:** 62 runs of the sample with one option or two changed, most of them misses. The slowest took 13 s.
- **Awkward solvers:** ones that free each list at the next question, list every fact twice and leave rubbish
  in unused fields, with huge group numbers and the techniques in another order. All 60 puzzles were
  unchanged, also on a 128 KB stack after a `longjmp` out of an earlier call.
- **Late faults:** 479 wrong answers of eight kinds, each at a random point in a search. Each ended the call at
  once, in the right way, and the sanitizers and valgrind saw no leak or bad read. Rivals that list only one
  false clue were reported as a contradiction for all of 20 seeds.
- **Builds:** README.md's caller and the sample gave the same answers under six sets of compiler flags,
  including strict C99, link-time optimization and static linking.
- **Lessons and contests:** a separate solver found the fewest uses of the technique that finish each of 40
  lessons. Over 900 seeds, each number was the prize cell's answer 86 to 126 times.

### For the owner to decide
These follow the five above, which are still open. Each is allowed today, but could hurt a user.

6. **Should a quota's least hold however a member works the puzzle?** It only holds of the sheet. The page of
   `circle sudoku hard 2 --use locked 3 4 --clues 28 32` has four needed locked hints, but one locked step is
   enough: the 8 of row 1 rules 8 out of r3c7 and r3c9. Of the seeds 1 to 20, 17 can be finished with fewer
   than three, and 8 with just one. The ticket wanted a puzzle "that really needs it a few times".
7. **Should a seed give the same solution at every level?** `circle sudoku medium 1` prints the 3 that
   `circle sudoku hard 1 --blank r5c5` hides. A newsletter that uses one seed for its sudokus gives the
   prize away even with the hints kept back, and README.md doesn't warn of it.
8. **Should the search give up when no clue is left, with swaps to spare?** Clue A gives the answer at a cost
   of 1, clue B gives a useless fact at 4, and the answer comes from nothing at 5. B alone meets a target of
   6 to 9. With 1,000 swaps allowed, the seeds 2, 4 and 5 try none, and report a miss at 5.
9. **Should a solver be asked the same question again?** README.md's three cells, with a target of 11 to 15,
   put 1,004 questions to `find_rival` about six choices of clues. A solver that takes a second to answer
   would need 17 minutes.
