# thinner

This is a library for C programs that make number and logic puzzles. You give it a solved puzzle and a range
of difficulty. It removes clues in symmetric groups, and swaps them when that stalls, asking your own solvers
about each choice. It returns the clues to print, their measured difficulty and an ordered sheet of hints.

It makes three promises, and [each is proved](#whats-proved), as far as your solvers' answers go:

1. **Every puzzle is fair.** It has exactly one solution, according to your solver, and can be finished with
   only the techniques that you allow.
2. **Each hint relies only on the printed clues and on earlier hints.**
3. **A missed target is stated plainly.**

For a [lesson](#lessons), you can also ask for practice at a technique, and for a number of clues. For a
contest, you can have chosen facts left [blank](#blanks).

## Try it
The sample in hosts/c/ is a small caller that prints sudoku and who-stands-where logic puzzles. These commands
build the library and the sample, and then ask for a 4×4 sudoku:

```sh
stet release thinner.stet --lib c -o dist/c
cc -O2 -iquote dist/c hosts/c/*.c dist/c/thinner_rt.c dist/c/libthinner.a -pthread -o dist/circle
dist/circle mini easy 1    # a kind, a level and a seed
```

Its page has ten hints, and begins like this:

```text
Target reached: difficulty 10 is within the 8 to 10 that was asked for.

Put 1 to 4 in every row, column and box. r2c3 means row 2, column 3.

  .  .    .  4
  .  1    3  .

  .  4    2  .
  3  .    .  .

Hints
  1. r3c4 is 3: it fits nowhere else in box 4.
     Uses r3c3 is 2, r2c3 is 3, r4c1 is 3.
  2. r4c3 is 4: it fits nowhere else in box 4.
     Uses r3c3 is 2, r3c4 is 3, r1c4 is 4.
```

With no arguments, the sample lists its kinds and levels. Here are some more pages to try:

```sh
dist/circle sudoku hard 1
dist/circle queue easy 2
dist/circle sudoku hard 1 --use locked 3 4 --clues 28 32    # a lesson
dist/circle sudoku easy 3 --blank r5c5    # a prize cell, with a seed of its own
dist/circle mini easy 1 13 20    # a target of your own
```

The last one can't be met, so its page begins:

```text
Target missed: difficulty 12 is easier than the 13 to 20 that was asked for.
```

After the other arguments, give `--clues LEAST MOST` once and `--use TECHNIQUE LEAST MOST` for as many
techniques as you like. They're `only-place`, `only-number` and `locked` for the grids, and `last-choice`
and `compare` for the queue, and a statement numbers each kind's from 0, in that order. With either option,
the page puts "(not needed)" on each hint that isn't. Any miss exits with 1, and a bad option with 2.

For a grid, give `--blank CELL` as often as you like, anywhere among those options. Each chosen cell shows
"?", and the cell opposite it is left empty too, to keep the pattern. **A contest needs a seed of its own,**
since a seed has the same solution at every level of sudoku: `sudoku medium 1` prints the 3 that
`sudoku hard 1 --blank r5c5` hides. **The hints give the prize away too,** and the sample prints them under the
grid, so keep them back in a contest.

## Use it
The library never sees your puzzle's rules or values. It only knows **facts**, numbered from 0. A fact
is anything that's true of the solution, such as "r1c1 is 7", "r1c2 isn't 7" or "Ann is next to Bo".
For each one, you say:

- whether it can be a clue. It's `hidden` (never printed), `fixed` (always printed) or `in_group`.
  Facts with the same group number are printed or removed together, which is how you get symmetry.
- whether it `is_answer`. The puzzle is finished when all of those are known.

You define two functions, and each is given one flag for each fact:

| Function | What it does |
|-|-|
| `thinner_Solver_find_rival` | It returns `unique`, `gave_up` or a `rival` solution. A rival is a list of **all** the clues that are false of it, none of which may be given. The library remembers it, and doesn't ask about any choice of clues that it fits. |
| `thinner_Solver_next_deduction` | It returns a deduction by one of the techniques offered, with its premises and conclusions, or none. Work only from the facts that are flagged as known, and only answer none if they're really stuck. |

Each allowed technique has a cost. A dearer one is only offered when the cheaper ones are stuck, and
the **difficulty** is the total cost of the hints. To insist on a technique, ask for a [lesson](#lessons).

Once a puzzle is on target, groups go on being removed until none can go without making it unfair or
taking it off target. So **a puzzle tends to land near the top of its range:** the sample's easy sudoku
comes out at 44 or 45, whether you ask for 40 to 45 or for 0 to 45. **For a gentler one, lower `hardest`.**
Lowering `easiest` doesn't hold the thinning back. If the clues that can be spared run out first, the
puzzle lands lower, since swapping stops once the target is reached. The sample's medium sudoku asks for
70 to 120, and is typically about 75. For a harder one, raise `easiest`.

This is a whole caller. Its puzzle is three cells that hold the same value.

```c
#include <stdio.h>
#include "thinner.h"

enum { COPY };
static int64_t cells[] = {0, 1, 2};

// Give your own lists a capacity of 0, and keep them until the library's next question. It copies them.
thinner_Uniqueness thinner_Solver_find_rival(thinner_Rules rules, thinner_BoolSlice given) {
  if (given.data[0] || given.data[1] || given.data[2]) return (thinner_Uniqueness){.kind = thinner_Uniqueness_unique};
  return (thinner_Uniqueness){.kind = thinner_Uniqueness_rival, .rival = {cells, 3, 0}};
}

thinner_DeductionOrNone thinner_Solver_next_deduction(thinner_Rules rules, thinner_BoolSlice known, thinner_IntSlice techniques) {
  for (int from = 0; from < 3; from++) {
    int to = (from + 1) % 3;
    if (!known.data[from] || known.data[to]) continue;
    thinner_Deduction step = {.technique = COPY, .premises = {&cells[from], 1, 0}, .conclusions = {&cells[to], 1, 0}};
    return (thinner_DeductionOrNone){.is_some = true, .value = step};
  }
  return (thinner_DeductionOrNone){.is_some = false};
}

int main(void) {
  thinner_Fact facts[3];
  for (int i = 0; i < 3; i++) facts[i] = (thinner_Fact){.clue = {.kind = thinner_Clue_in_group, .in_group = i}, .is_answer = true};
  thinner_Technique techniques[] = {{.id = COPY, .cost = 5}};
  thinner_Request request = {
    .facts = {facts, 3}, .techniques = {techniques, 1},
    .target = {.easiest = 10, .hardest = 15}, .max_swaps = 1000, .seed = 1,
  };

  // The first argument is any pointer of yours, and is passed to your two functions.
  thinner_PuzzleOrProblem result = thinner_thin(NULL, &request);
  if (result.kind == thinner_PuzzleOrProblem_failed) {
    thinner_Text why = thinner_explain(&result.failed);
    fprintf(stderr, "%.*s\n", (int)why.size, why.data);
    thinner_drop_Text(&why);
    return 2;
  }

  // result.ok also has the `given` flags, the `hints` and the `difficulty`.
  printf("%.*s\n", (int)result.ok.statement.size, result.ok.statement.data);
  bool is_on_target = result.ok.verdict == thinner_Verdict_on_target;
  thinner_drop_Puzzle(&result.ok);
  return is_on_target ? 0 : 1;
}
```

The header describes every field and problem. Calls share no state, so threads can each thin their own
puzzle.

A `kind` that the header doesn't list, or running out of memory, aborts the process unless you make the
call inside `thinner_TRY`. If you give that a heap, a call that stops leaks nothing, but **the puzzle has
to be dropped with the same heap,** as in `thinner_TRY(&heap, thinner_drop_Puzzle(&result.ok))`. With
`NULL` for the heap, drop it as above.

Most of the time goes to your solvers. With the sample's, a hard 9×9 sudoku takes about 20 ms and a
16×16 about a second. Chasing an impossible 9×9 target takes a minute for 100,000 swaps.

## Lessons
A request's `lesson` has a range of clues, quotas of hints, or both. Left as zeros, it asks for nothing.
Put this before the call above, to ask for one or two clues and three to five uses of `COPY`:

    thinner_Quota quotas[] = {{.technique = COPY, .hints = {.least = 3, .most = 5}}};
    request.lesson = (thinner_Lesson){
      .clues = {.is_some = true, .value = {.least = 1, .most = 2}},
      .quotas = {quotas, 1},
    };

- Each range includes both its ends. The clues are all the printed facts, including the fixed ones.
- A quota's `least` counts only the **needed** hints by its technique. Its `most` counts all of them, since
  a member works them all.
- **A quota counts the sheet's hints.** A member who takes another route may use the technique more or less
  often.
- A hint is needed if it's the first to make known a part of the answer, or a premise of a needed hint.
  Every hint has an `is_needed` flag, with or without a lesson.

A puzzle is only on target if its difficulty is in range and its whole lesson is met. If just the lesson
is missed, the verdict is `off_lesson`. Whatever the verdict, the statement gives each part that isn't met.
Three cells only take two steps, so here it says:

    Target missed: difficulty 10 is within the 10 to 15 that was asked for. Too few needed hints by technique 0: 2 (at least 3).

Three kinds of bound **protect the member:** `hardest`, each quota's `most` and the `least` clues. The
search never goes past one to meet another part of your request. Thinning still goes on once the target is
reached, so a puzzle tends to land near its least clues. Your solvers aren't asked about a choice with
fewer, unless it has every clue.

## Blanks
A request's `blanks` are the numbers of facts that aren't to be printed. Their order doesn't matter, and nor
does a repeat or a fact that's `hidden` already. Put this before the call above, to leave only cell 2:

    int64_t blanks[] = {0, 1};
    request.blanks = (thinner_IntSlice){blanks, 2};

- **A blank keeps its whole group from being printed,** even if that misses the target.
- Listing a fact doesn't make it part of the answer, so the hints are only sure to reach it if it `is_answer`.
- The call fails with `no_such_blank` if one isn't a fact, or else with `fixed_blank` if one is a fixed clue.
- If the blanks leave too little for a fair puzzle, the call fails with `ambiguous`, `undecided` or `stuck`.
  Whenever the blanks keep a clue from being printed, those hold `all_but_blanks`, and their words end "with
  every clue given but the blanks and their groups". The puzzle may be unfair without the blanks too.
- Elsewhere on this page, "every clue" means every clue that can still be printed.

## What's proved
**The proofs stop at your solvers' answers.** Nothing checks that your solvers reason correctly, or that a
deduction lists every premise that it uses. If it leaves one out, a hint that the member does need may be
flagged as not needed.

### The three promises
These hold for every puzzle that's returned, whatever your solvers answer.

1. **The puzzle is fair.** Your solver was asked about exactly those clues, and said that they have one
   solution. The hints reach every part of the answer, stop there, and use only the allowed techniques.
2. **No hint looks ahead.** Each hint's premises are clues or the conclusions of earlier hints. Your solver
   found the hint when only the clues and those conclusions were flagged as known.
3. **A miss is stated.** You're told that the target is reached exactly when the difficulty and the whole
   lesson are met. The verdict is `too_easy` or `too_hard` exactly when the difficulty is below or above the
   target, and the statement says which, with the numbers. It ends with a sentence for each part of the
   lesson that isn't met, in order, and with no other.

### The clues and the sheet
- No group is split, and every fixed clue is printed. No hidden fact or blank is printed as a clue, whether or
  not the target is reached, though **a hint can still give a blank away.**
- The difficulty is the total cost of the hints. At each hint, your solver had said that every cheaper
  technique gets nowhere, and it found the hint when it was offered no dearer one.
- A hint's `is_needed` is set exactly when it's needed, and the needed hints alone, in order, finish the
  puzzle from its clues.

### Which puzzle you get
- It's on target if any fair puzzle that the search came across was. Otherwise the search tried all
  `max_swaps` swaps or had no clue left to swap.
- If it's on target, no one group can be spared. Without each, it had too few clues, or else was tried and
  was off target or unfair: a rival fitted it, or your solvers gave up on it or got stuck.
- It's only past a protective bound if it was at least as far past that bound with every clue given.
- A miss is the best of the puzzles at which a round of removals ended. The best is past the fewest
  protective bounds. Ties go to the least far above `hardest`, then the fewest hints over the quotas' `most`
  in all, then the fewest needed hints lacking, then the fewest clues too many, and then the hardest.
- None of those puzzles is safer than yours, that is, less far past one protective bound and no further past
  any.

### When a call fails
- An invalid request fails before a solver is asked. A request is valid if none of its ranges is empty, no
  technique is listed twice or has two quotas, each quota's technique is allowed, and each blank is a fact
  that isn't fixed.
- A valid request gets a puzzle if your solvers' answers pass the checks below, never use a technique from
  facts where they say that it gets nowhere, and don't find the puzzle `ambiguous`, `undecided` or `stuck`
  with every clue given.
- The problem that's reported is true of your request or of your solvers' answers, and `no_such_blank` names
  the first such blank. `ambiguous`, `undecided` and `stuck` hold `all_but_blanks` exactly when the blanks
  keep a clue from being printed.
- A call ends if your solvers do, and no number in their answers can take the library's own indexes or sums
  out of range. It can still abort on an unlisted `kind`, a lack of memory or a sheet of two billion hints.

### What your solvers are asked
- They always get your own pointer and one flag for each fact, and are only offered allowed techniques.
- `find_rival` is never asked about clues that an earlier rival fits, and clues are only turned down as
  ambiguous if a rival that it reported fits them.
- Neither solver is asked about a choice with fewer than the `least` clues, unless it has every clue.

## What's checked on every call
It's proved that these checks miss nothing of their kind, and that if one fails, no other choice of clues
is tried and no puzzle is returned:

- A rival is only false of facts that exist and weren't given.
- A deduction uses a technique that was offered, relies on known facts, and concludes facts that exist,
  at least one of them new.
- No rival that your solver reported fits the returned puzzle, or any other clues that it called unique.

A call also fails if a deduction uses one of the cheaper techniques that had just got nowhere, so a solver
can't give up on a technique by answering none. That's only tested, though it's proved that no returned hint
was found with a dearer technique on offer.

A deduction isn't compared with the rivals, or with the answers about other choices of clues.

## What's only tested
These are tested, but not proved:

- The search removes the clues that can be spared while it's short of the target, picks useful ones to put
  back, keeps those that a lesson's practice depends on, and reaches targets and lessons, even from a dead
  end. It's a random search, so **a miss doesn't show that the target is impossible.**
- A lesson that every choice of clues meets doesn't change the puzzle. Nor does the blanks' order, a repeat or
  a hidden blank.
- Of several faults in a request, the first is reported, in the order that NOTES.md gives.
- Techniques of one cost are offered together, and a seed repeats its puzzle.
- `thinner_explain` gives the right words for each problem.
- The C interface, the examples above and the sample work. A separate solver checks the pages that the sample
  prints.

The search sometimes keeps a swap that loses ground, and no test would notice if it kept too many. That
only affects how often, and how soon, a hard target is reached.

## Changing the library
NOTES.md has the rules to keep. To check a change, run `stet prove --thorough` and then
`stet test --thorough --scripts`.

- Start at `thin`, in thinner.stet, which has most of the claims. search.stet proposes choices of clues,
  draft.stet decides whether each is fair, hints.stet writes its sheet, and goal.stet weighs it against the
  request.
- The claims' words are defined in fairness.stet, faults.stet, protection.stet, remembering.stet,
  searching.stet, teaching.stet and withholding.stet. Nothing in those files runs.
- tests/ has a file for each of `thin`'s rules, and tests/support/ has the puzzles and solvers that they use.
  A module's own tests are beside it.
- test/ has the scripts that test the C interface, the sample and this page's examples.
