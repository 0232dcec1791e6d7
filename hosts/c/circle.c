// Prints a puzzle and its sheet of hints. Exits with 0 if it's on target, 1 if it missed, or 2 if
// there's no puzzle.
#include <errno.h>
#include <stdio.h>
#include <stdlib.h>
#include <string.h>
#include "rules.h"

static const thinner_Technique sudoku_techniques[] = {{ONLY_PLACE, 1}, {ONLY_NUMBER, 10}, {LOCKED, 100}};
static const thinner_Technique queue_techniques[] = {{LAST_CHOICE, 1}, {COMPARE, 5}};

static const struct Level {
  const char *kind, *name;
  Rules *(*make)(int size, uint64_t seed);
  int size;
  thinner_TechniqueSlice techniques;
  thinner_Target target;
  uint32_t max_swaps;
} levels[] = {
  {"mini", "easy", new_sudoku, 2, {sudoku_techniques, 1}, {8, 10}, 2000},
  {"sudoku", "easy", new_sudoku, 3, {sudoku_techniques, 1}, {40, 45}, 2000},
  {"sudoku", "medium", new_sudoku, 3, {sudoku_techniques, 2}, {70, 120}, 2000},
  {"sudoku", "hard", new_sudoku, 3, {sudoku_techniques, 3}, {300, 700}, 2000},
  {"giant", "hard", new_sudoku, 4, {sudoku_techniques, 3}, {500, 1500}, 50},
  {"queue", "easy", new_queue, 4, {queue_techniques, 2}, {15, 25}, 2000},
  {"queue", "hard", new_queue, 7, {queue_techniques, 2}, {80, 120}, 2000},
};
enum { LEVEL_COUNT = sizeof levels / sizeof *levels };

static void print_facts(const Rules *rules, thinner_IntList facts) {
  for (size_t i = 0; i < facts.size; i++) {
    if (i > 0) printf(", ");
    rules->print_fact(rules, facts.data[i]);
  }
}

static void print_page(const Rules *rules, const thinner_Puzzle *puzzle) {
  printf("%.*s\n\n", (int)puzzle->statement.size, puzzle->statement.data);
  rules->print_clues(rules, puzzle->given.data);
  puts("\nHints");
  for (size_t i = 0; i < puzzle->hints.size; i++) {
    const thinner_Deduction *deduction = &puzzle->hints.data[i].deduction;
    printf("%3zu. ", i + 1);
    print_facts(rules, deduction->conclusions);
    printf(": ");
    rules->print_reason(rules, deduction);
    printf(".\n     Uses ");
    print_facts(rules, deduction->premises);
    puts(".");
  }
}

static int print_puzzle(const struct Level *level, thinner_Target target, uint64_t seed) {
  Rules *rules = level->make(level->size, seed);
  if (!rules) {
    fputs("No puzzle: out of memory.\n", stderr);
    return 2;
  }

  thinner_Request request = {
    .facts = {rules->facts, rules->fact_count},
    .techniques = level->techniques,
    .target = target,
    .max_swaps = level->max_swaps,
    .seed = seed,
  };
  thinner_PuzzleOrProblem result = thinner_thin(rules, &request);

  int status = 2;
  if (result.kind == thinner_PuzzleOrProblem_ok) {
    print_page(rules, &result.ok);
    status = result.ok.verdict == thinner_Verdict_on_target ? 0 : 1;
    thinner_drop_Puzzle(&result.ok);
    if (fflush(stdout) != 0 || ferror(stdout)) {
      fputs("No puzzle: the page couldn't be written.\n", stderr);
      status = 2;
    }
  } else {
    thinner_Text why = thinner_explain(&result.failed);
    fprintf(stderr, "No puzzle: %.*s.\n", (int)why.size, why.data);
    thinner_drop_Text(&why);
  }
  free(rules);
  return status;
}

static bool read_number(const char *text, int64_t *number) {
  char *end;
  errno = 0;
  *number = strtoll(text, &end, 10);
  return errno == 0 && end != text && *end == '\0';
}

int main(int argc, char **argv) {
  for (int i = 0; i < LEVEL_COUNT && (argc == 4 || argc == 6); i++) {
    if (strcmp(argv[1], levels[i].kind) || strcmp(argv[2], levels[i].name)) continue;
    thinner_Target target = levels[i].target;
    int64_t seed;
    if (!read_number(argv[3], &seed)) break;
    if (argc == 6 && !(read_number(argv[4], &target.easiest) && read_number(argv[5], &target.hardest))) break;
    return print_puzzle(&levels[i], target, seed);
  }

  fputs("Usage: circle KIND LEVEL SEED [EASIEST HARDEST]\nThe kinds and levels are:\n", stderr);
  for (int i = 0; i < LEVEL_COUNT; i++) fprintf(stderr, "  %s %s\n", levels[i].kind, levels[i].name);
  return 2;
}
