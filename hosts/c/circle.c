// Prints a puzzle and its sheet of hints. Exits with 0 if it's on target, 1 if it missed, or 2 if
// there's no puzzle.
#include <errno.h>
#include <stdio.h>
#include <stdlib.h>
#include <string.h>
#include "rules.h"

static const thinner_Technique sudoku_techniques[] = {{ONLY_PLACE, 1}, {ONLY_NUMBER, 10}, {LOCKED, 100}};
static const thinner_Technique queue_techniques[] = {{LAST_CHOICE, 1}, {COMPARE, 5}};

// What --use calls each technique, by its id. Each list ends with NULL.
static const char *const sudoku_names[] = {[ONLY_PLACE] = "only-place", [ONLY_NUMBER] = "only-number", [LOCKED] = "locked", NULL};
static const char *const queue_names[] = {[LAST_CHOICE] = "last-choice", [COMPARE] = "compare", NULL};

typedef struct {
  const char *kind, *name;
  Rules *(*make)(int size, uint64_t seed);
  int size;
  const Cells *cells;  // This is NULL for a kind that has none.
  thinner_TechniqueSlice techniques;
  const char *const *technique_names;
  thinner_Target target;
  uint32_t max_swaps;
} Level;

static const Level levels[] = {
  {"mini", "easy", new_sudoku, 2, &sudoku_cells, {sudoku_techniques, 1}, sudoku_names, {8, 10}, 2000},
  {"sudoku", "easy", new_sudoku, 3, &sudoku_cells, {sudoku_techniques, 1}, sudoku_names, {40, 45}, 2000},
  {"sudoku", "medium", new_sudoku, 3, &sudoku_cells, {sudoku_techniques, 2}, sudoku_names, {70, 120}, 2000},
  {"sudoku", "hard", new_sudoku, 3, &sudoku_cells, {sudoku_techniques, 3}, sudoku_names, {300, 700}, 2000},
  {"giant", "hard", new_sudoku, 4, &sudoku_cells, {sudoku_techniques, 3}, sudoku_names, {500, 1500}, 50},
  {"queue", "easy", new_queue, 4, NULL, {queue_techniques, 2}, queue_names, {15, 25}, 2000},
  {"queue", "hard", new_queue, 7, NULL, {queue_techniques, 2}, queue_names, {80, 120}, 2000},
};
enum { LEVEL_COUNT = sizeof levels / sizeof *levels };

// What the command line asks for. Its `quotas` are freed with free().
typedef struct {
  const Level *level;
  int64_t seed;
  thinner_Target target;
  thinner_RangeOrNone clues;
  thinner_Quota *quotas;
  size_t quota_count;
  bool is_blank[MAX_CELLS];
} Arguments;

static void *check_memory(void *allocated) {
  if (allocated) return allocated;
  fputs("No puzzle: out of memory.\n", stderr);
  exit(2);
}

static void print_facts(const Rules *rules, thinner_IntList facts) {
  for (size_t i = 0; i < facts.size; i++) {
    if (i > 0) printf(", ");
    rules->print_fact(rules, facts.data[i]);
  }
}

static void print_page(const Rules *rules, const thinner_Puzzle *puzzle, const FactList *blanks, bool has_lesson) {
  printf("%.*s\n\n", (int)puzzle->statement.size, puzzle->statement.data);
  rules->print_clues(rules, puzzle->given.data, blanks);
  puts("\nHints");
  for (size_t i = 0; i < puzzle->hints.size; i++) {
    const thinner_Deduction *deduction = &puzzle->hints.data[i].deduction;
    printf("%3zu. ", i + 1);
    print_facts(rules, deduction->conclusions);
    printf(": ");
    rules->print_reason(rules, deduction);
    if (has_lesson && !puzzle->hints.data[i].is_needed) printf(" (not needed)");
    printf(".\n     Uses ");
    print_facts(rules, deduction->premises);
    puts(".");
  }
}

static bool is_unfair(thinner_Problem problem) {
  return problem.kind == thinner_Problem_ambiguous || problem.kind == thinner_Problem_undecided || problem.kind == thinner_Problem_stuck;
}

static int print_puzzle(const Arguments *arguments) {
  const Level *level = arguments->level;
  Rules *rules = check_memory(level->make(level->size, arguments->seed));

  FactList blanks = {0};
  for (int cell = 0; cell < MAX_CELLS; cell++) {
    if (arguments->is_blank[cell]) add_fact(&blanks, level->cells->answer_in(rules, cell));
  }

  thinner_Request request = {
    .facts = {rules->facts, rules->fact_count},
    .techniques = level->techniques,
    .target = arguments->target,
    .max_swaps = level->max_swaps,
    .seed = arguments->seed,
    .lesson = {.clues = arguments->clues, .quotas = {arguments->quotas, arguments->quota_count}},
    .blanks = {blanks.items, blanks.size},
  };
  thinner_PuzzleOrProblem result = thinner_thin(rules, &request);

  int status = 2;
  if (result.kind == thinner_PuzzleOrProblem_ok) {
    print_page(rules, &result.ok, &blanks, request.lesson.clues.is_some || request.lesson.quotas.size > 0);
    status = result.ok.verdict == thinner_Verdict_on_target ? 0 : 1;
    thinner_drop_Puzzle(&result.ok);
    if (fflush(stdout) != 0 || ferror(stdout)) {
      fputs("No puzzle: the page couldn't be written.\n", stderr);
      status = 2;
    }
  } else {
    thinner_Text why = thinner_explain(&result.failed);
    fprintf(stderr, "No puzzle: %.*s.\n", (int)why.size, why.data);
    thinner_drop_Text(&why);
    if (blanks.size > 0 && is_unfair(result.failed)) fputs("The blank cells, and the cells opposite them, can't be clues.\n", stderr);
  }
  free(rules);
  return status;
}

static bool read_number(const char *text, int64_t *number) {
  char *end;
  errno = 0;
  *number = strtoll(text, &end, 10);
  return errno == 0 && end != text && *end == '\0';
}

static bool read_range(char **words, thinner_Range *range) {
  int64_t least, most;
  if (!read_number(words[0], &least) || !read_number(words[1], &most) || least < 0 || most < 0) return false;
  *range = (thinner_Range){.least = least, .most = most};
  return true;
}

// The kinds share their ids, so a name is only looked up among those of the level's own kind.
static bool read_technique(const Level *level, const char *name, int64_t *id) {
  for (*id = 0; level->technique_names[*id]; ++*id) {
    if (!strcmp(name, level->technique_names[*id])) return true;
  }
  return false;
}

// Reads the option that these words begin with. Returns how many of them it takes, or 0 if it's bad.
static int read_option(char **words, int count, Arguments *arguments) {
  const Level *level = arguments->level;
  if (!strcmp(words[0], "--clues") && count >= 3 && !arguments->clues.is_some) {
    if (!read_range(&words[1], &arguments->clues.value)) return 0;
    arguments->clues.is_some = true;
    return 3;
  }

  if (!strcmp(words[0], "--use") && count >= 4) {
    thinner_Quota quota;
    if (!read_technique(level, words[1], &quota.technique) || !read_range(&words[2], &quota.hints)) return 0;
    arguments->quotas = check_memory(realloc(arguments->quotas, (arguments->quota_count + 1) * sizeof quota));
    arguments->quotas[arguments->quota_count++] = quota;
    return 4;
  }

  if (!strcmp(words[0], "--blank") && count >= 2 && level->cells) {
    int cell;
    if (!level->cells->read(level->size, words[1], &cell)) return 0;
    arguments->is_blank[cell] = true;
    return 2;
  }
  return 0;
}

static const Level *find_level(const char *kind, const char *name) {
  for (const Level *level = levels; level < levels + LEVEL_COUNT; level++) {
    if (!strcmp(kind, level->kind) && !strcmp(name, level->name)) return level;
  }
  return NULL;
}

// Returns false if the arguments don't fit the usage. Their quotas have to be freed either way.
static bool read_arguments(int argc, char **argv, Arguments *arguments) {
  *arguments = (Arguments){.level = argc >= 4 ? find_level(argv[1], argv[2]) : NULL};
  if (!arguments->level || !read_number(argv[3], &arguments->seed)) return false;

  int at = 4;
  arguments->target = arguments->level->target;
  if (argc - at >= 2 && strncmp(argv[at], "--", 2)) {
    if (!read_number(argv[at], &arguments->target.easiest) || !read_number(argv[at + 1], &arguments->target.hardest)) return false;
    at += 2;
  }

  while (at < argc) {
    int taken = read_option(&argv[at], argc - at, arguments);
    if (taken == 0) return false;
    at += taken;
  }
  return true;
}

static int print_usage(void) {
  fputs("Usage: circle KIND LEVEL SEED [EASIEST HARDEST] [--clues LEAST MOST] [--use TECHNIQUE LEAST MOST]... [--blank CELL]...\n"
        "A cell is written as r2c3, for row 2 and column 3. The queue has none.\n"
        "The kinds and levels, with their techniques, are:\n", stderr);
  for (const Level *level = levels; level < levels + LEVEL_COUNT; level++) {
    fprintf(stderr, "  %s %s:", level->kind, level->name);
    for (size_t i = 0; i < level->techniques.size; i++) fprintf(stderr, " %s", level->technique_names[level->techniques.data[i].id]);
    fputs("\n", stderr);
  }
  return 2;
}

int main(int argc, char **argv) {
  Arguments arguments;
  int status = read_arguments(argc, argv, &arguments) ? print_puzzle(&arguments) : print_usage();
  free(arguments.quotas);
  return status;
}
