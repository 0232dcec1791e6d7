// Prints a puzzle and its sheet of hints. Exits with 0 if it's on target, 1 if it missed, or 2 if
// there's no puzzle.
#include <errno.h>
#include <stdio.h>
#include <stdlib.h>
#include <string.h>
#include "rules.h"

static const thinner_Technique sudoku_techniques[] = {{ONLY_PLACE, 1}, {ONLY_NUMBER, 10}, {LOCKED, 100}};
static const thinner_Technique queue_techniques[] = {{LAST_CHOICE, 1}, {COMPARE, 5}};

// What --use calls each technique, by its id. Each list ends with NULL.
static const char *const sudoku_names[] = {[ONLY_PLACE] = "only-place", [ONLY_NUMBER] = "only-number", [LOCKED] = "locked", NULL};
static const char *const queue_names[] = {[LAST_CHOICE] = "last-choice", [COMPARE] = "compare", NULL};

static const struct Level {
  const char *kind, *name;
  Rules *(*make)(int size, uint64_t seed);
  int size;
  thinner_TechniqueSlice techniques;
  const char *const *technique_names;
  thinner_Target target;
  uint32_t max_swaps;
} levels[] = {
  {"mini", "easy", new_sudoku, 2, {sudoku_techniques, 1}, sudoku_names, {8, 10}, 2000},
  {"sudoku", "easy", new_sudoku, 3, {sudoku_techniques, 1}, sudoku_names, {40, 45}, 2000},
  {"sudoku", "medium", new_sudoku, 3, {sudoku_techniques, 2}, sudoku_names, {70, 120}, 2000},
  {"sudoku", "hard", new_sudoku, 3, {sudoku_techniques, 3}, sudoku_names, {300, 700}, 2000},
  {"giant", "hard", new_sudoku, 4, {sudoku_techniques, 3}, sudoku_names, {500, 1500}, 50},
  {"queue", "easy", new_queue, 4, {queue_techniques, 2}, queue_names, {15, 25}, 2000},
  {"queue", "hard", new_queue, 7, {queue_techniques, 2}, queue_names, {80, 120}, 2000},
};
enum { LEVEL_COUNT = sizeof levels / sizeof *levels };

typedef struct {
  thinner_Lesson lesson;
  int *blank_cells, blank_count;
} Options;

static void print_facts(const Rules *rules, thinner_IntList facts) {
  for (size_t i = 0; i < facts.size; i++) {
    if (i > 0) printf(", ");
    rules->print_fact(rules, facts.data[i]);
  }
}

static void print_page(const Rules *rules, const thinner_Puzzle *puzzle, const FactList *blanks, bool has_lesson) {
  printf("%.*s\n\n", (int)puzzle->statement.size, puzzle->statement.data);
  rules->print_clues(rules, puzzle->given.data, blanks);
  puts("\nHints");
  for (size_t i = 0; i < puzzle->hints.size; i++) {
    const thinner_Deduction *deduction = &puzzle->hints.data[i].deduction;
    printf("%3zu. ", i + 1);
    print_facts(rules, deduction->conclusions);
    printf(": ");
    rules->print_reason(rules, deduction);
    if (has_lesson && !puzzle->hints.data[i].is_needed) printf(" (not needed)");
    printf(".\n     Uses ");
    print_facts(rules, deduction->premises);
    puts(".");
  }
}

static bool is_unfair(thinner_Problem problem) {
  return problem.kind == thinner_Problem_ambiguous || problem.kind == thinner_Problem_undecided || problem.kind == thinner_Problem_stuck;
}

static int print_puzzle(const struct Level *level, thinner_Target target, Options options, uint64_t seed) {
  Rules *rules = level->make(level->size, seed);
  if (!rules) {
    fputs("No puzzle: out of memory.\n", stderr);
    return 2;
  }

  FactList blanks = {0};
  for (int i = 0; i < options.blank_count; i++) add_fact(&blanks, rules->answer_in(rules, options.blank_cells[i]));

  thinner_Request request = {
    .facts = {rules->facts, rules->fact_count},
    .techniques = level->techniques,
    .target = target,
    .max_swaps = level->max_swaps,
    .seed = seed,
    .lesson = options.lesson,
    .blanks = {blanks.items, blanks.size},
  };
  thinner_PuzzleOrProblem result = thinner_thin(rules, &request);

  int status = 2;
  if (result.kind == thinner_PuzzleOrProblem_ok) {
    print_page(rules, &result.ok, &blanks, options.lesson.clues.is_some || options.lesson.quotas.size > 0);
    status = result.ok.verdict == thinner_Verdict_on_target ? 0 : 1;
    thinner_drop_Puzzle(&result.ok);
    if (fflush(stdout) != 0 || ferror(stdout)) {
      fputs("No puzzle: the page couldn't be written.\n", stderr);
      status = 2;
    }
  } else {
    thinner_Text why = thinner_explain(&result.failed);
    fprintf(stderr, "No puzzle: %.*s.\n", (int)why.size, why.data);
    thinner_drop_Text(&why);
    if (blanks.size > 0 && is_unfair(result.failed)) fputs("The blank cells, and the cells opposite them, can't be clues.\n", stderr);
  }
  free(rules);
  return status;
}

static bool read_number(const char *text, int64_t *number) {
  char *end;
  errno = 0;
  *number = strtoll(text, &end, 10);
  return errno == 0 && end != text && *end == '\0';
}

static bool read_range(char **words, thinner_Range *range) {
  int64_t least, most;
  if (!read_number(words[0], &least) || !read_number(words[1], &most) || least < 0 || most < 0) return false;
  *range = (thinner_Range){.least = least, .most = most};
  return true;
}

// The kinds share their ids, so a name is only looked up among those of the level's own kind.
static bool read_technique(const struct Level *level, const char *name, int64_t *id) {
  for (*id = 0; level->technique_names[*id]; ++*id) {
    if (!strcmp(name, level->technique_names[*id])) return true;
  }
  return false;
}

// The options' lists are kept in `quotas`, which needs room for one in every four words, and `cells`, for one in two.
static bool read_options(const struct Level *level, char **words, int count, thinner_Quota *quotas, int *cells, Options *options) {
  *options = (Options){.lesson = {.quotas = {quotas, 0}}, .blank_cells = cells};
  thinner_Lesson *lesson = &options->lesson;
  for (int at = 0; at < count;) {
    if (!strcmp(words[at], "--clues") && count - at >= 3 && !lesson->clues.is_some) {
      lesson->clues.is_some = true;
      if (!read_range(&words[at + 1], &lesson->clues.value)) return false;
      at += 3;
    } else if (!strcmp(words[at], "--use") && count - at >= 4) {
      thinner_Quota *quota = &quotas[lesson->quotas.size++];
      if (!read_technique(level, words[at + 1], &quota->technique) || !read_range(&words[at + 2], &quota->hints)) return false;
      at += 4;
    } else if (!strcmp(words[at], "--blank") && count - at >= 2 && level->make == new_sudoku) {
      if (!read_cell(level->size, words[at + 1], &cells[options->blank_count++])) return false;
      at += 2;
    } else {
      return false;
    }
  }
  return true;
}

int main(int argc, char **argv) {
  for (int i = 0; i < LEVEL_COUNT && argc >= 4; i++) {
    if (strcmp(argv[1], levels[i].kind) || strcmp(argv[2], levels[i].name)) continue;
    thinner_Target target = levels[i].target;
    int64_t seed;
    if (!read_number(argv[3], &seed)) break;
    bool has_target = argc >= 6 && strncmp(argv[4], "--", 2);
    if (has_target && !(read_number(argv[4], &target.easiest) && read_number(argv[5], &target.hardest))) break;

    int first_option = has_target ? 6 : 4;
    thinner_Quota quotas[argc / 4];
    int cells[argc / 2];
    Options options;
    if (!read_options(&levels[i], argv + first_option, argc - first_option, quotas, cells, &options)) break;
    return print_puzzle(&levels[i], target, options, seed);
  }

  fputs("Usage: circle KIND LEVEL SEED [EASIEST HARDEST] [--clues LEAST MOST] [--use TECHNIQUE LEAST MOST]... [--blank CELL]...\n"
        "A cell is written as r2c3, for row 2 and column 3. The queue has none.\n"
        "The kinds and levels, with their techniques, are:\n", stderr);
  for (const struct Level *level = levels; level < levels + LEVEL_COUNT; level++) {
    fprintf(stderr, "  %s %s:", level->kind, level->name);
    for (size_t i = 0; i < level->techniques.size; i++) fprintf(stderr, " %s", level->technique_names[level->techniques.data[i].id]);
    fputs("\n", stderr);
  }
  return 2;
}
