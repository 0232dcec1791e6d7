// Tests the library's C interface, with a very simple puzzle: a row of cells that all hold the same
// unknown value. Fact i gives cell i, and any known cell shows its neighbors.
#include <pthread.h>
#include <stdio.h>
#include <stdlib.h>
#include <string.h>

typedef struct Row Row;
#define thinner_Rules Row *
#include "thinner.h"

enum { MAX_CELLS = 2000, NEIGHBOR = 7, COST = 3 };

struct Row {
  size_t size;
  enum { HONEST, GUESSES, BREAKS_A_CLUE, GARBLES } manner;
  thinner_Fact facts[MAX_CELLS];
  int64_t every_fact[MAX_CELLS], premise, conclusion;
};

#define EXPECT(condition) \
  ((condition) ? (void)0 : (printf("interface.c:%d: FAILED: %s\n", __LINE__, #condition), exit(1)))

thinner_Uniqueness thinner_Solver_find_rival(Row *row, thinner_BoolSlice given) {
  EXPECT(given.size == row->size);
  if (row->manner == GARBLES) return (thinner_Uniqueness){.kind = 255};
  if (row->manner != BREAKS_A_CLUE && memchr(given.data, true, given.size)) {
    return (thinner_Uniqueness){.kind = thinner_Uniqueness_unique};
  }
  return (thinner_Uniqueness){.kind = thinner_Uniqueness_rival, .rival = {row->every_fact, row->size, 0}};
}

thinner_DeductionOrNone thinner_Solver_next_deduction(Row *row, thinner_BoolSlice known, thinner_IntSlice techniques) {
  EXPECT(known.size == row->size && techniques.size == 1 && techniques.data[0] == NEIGHBOR);
  const bool *change = memchr(known.data, !known.data[0], known.size);
  if (!change) return (thinner_DeductionOrNone){.is_some = false};

  int64_t at = change - known.data;
  row->conclusion = *change ? at - 1 : at;
  row->premise = row->manner == GUESSES ? row->conclusion : *change ? at : at - 1;
  thinner_Deduction deduction = {NEIGHBOR, {&row->premise, 1, 0}, {&row->conclusion, 1, 0}, -row->conclusion};
  return (thinner_DeductionOrNone){.is_some = true, .value = deduction};
}

// Each cell is grouped with its mirror image.
static thinner_Request set_up(Row *row, size_t size, int64_t easiest, int64_t hardest) {
  static const thinner_Technique technique = {NEIGHBOR, COST};
  *row = (Row){.size = size};
  for (size_t i = 0; i < size; i++) {
    row->every_fact[i] = i;
    row->facts[i] = (thinner_Fact){{.kind = thinner_Clue_in_group, .in_group = i < size / 2 ? i : size - 1 - i}, true};
  }
  return (thinner_Request){{row->facts, size}, {&technique, 1}, {easiest, hardest}, .max_swaps = 20, .seed = size};
}

static bool says(thinner_Text text, const char *words) {
  return text.size == strlen(words) && memcmp(text.data, words, text.size) == 0;
}

// Thins a row down to one pair of clues. The hints have to be copies, since the solver reuses its buffers.
static void *test_row(void *size) {
  Row row;
  int64_t difficulty = COST * (*(size_t *)size - 2);
  thinner_Request request = set_up(&row, *(size_t *)size, difficulty, difficulty);
  thinner_PuzzleOrProblem result = thinner_thin(&row, &request);
  EXPECT(result.kind == thinner_PuzzleOrProblem_ok);
  EXPECT(result.ok.verdict == thinner_Verdict_on_target && result.ok.difficulty == difficulty);
  EXPECT(result.ok.given.size == row.size && result.ok.hints.size == row.size - 2);

  bool known[MAX_CELLS];
  memcpy(known, result.ok.given.data, row.size);
  for (size_t i = 0; i < row.size; i++) EXPECT(known[i] == known[row.size - 1 - i]);
  for (size_t i = 0; i < result.ok.hints.size; i++) {
    thinner_Hint hint = result.ok.hints.data[i];
    int64_t conclusion = hint.deduction.conclusions.data[0];
    EXPECT(hint.cost == COST && hint.deduction.detail == -conclusion && hint.is_needed);
    EXPECT(known[hint.deduction.premises.data[0]] && !known[conclusion]);
    known[conclusion] = true;
  }
  EXPECT(!memchr(known, false, row.size));
  thinner_drop_Puzzle(&result.ok);
  return NULL;
}

static void test_threads(void) {
  pthread_t threads[4];
  size_t sizes[] = {200, 202, 204, 206};
  for (int i = 0; i < 4; i++) EXPECT(pthread_create(&threads[i], NULL, test_row, &sizes[i]) == 0);
  for (int i = 0; i < 4; i++) EXPECT(pthread_join(threads[i], NULL) == 0);
}

static void test_miss(void) {
  Row row;
  thinner_Request request = set_up(&row, 9, 100, INT64_MAX);
  thinner_PuzzleOrProblem result = thinner_thin(&row, &request);
  EXPECT(result.kind == thinner_PuzzleOrProblem_ok && result.ok.verdict == thinner_Verdict_too_easy);
  EXPECT(says(result.ok.statement,
              "Target missed: difficulty 24 is easier than the 100 to 9223372036854775807 that was asked for."));
  thinner_drop_Puzzle(&result.ok);
}

static void test_lesson(void) {
  Row row;
  thinner_Request request = set_up(&row, MAX_CELLS, 0, INT64_MAX);
  thinner_Quota quota = {.technique = NEIGHBOR, .hints = {UINT64_MAX, UINT64_MAX}};
  request.lesson = (thinner_Lesson){.clues = {.is_some = true, .value = {1989, 1989}}, .quotas = {&quota, 1}};
  request.max_swaps = 2;
  thinner_PuzzleOrProblem result = thinner_thin(&row, &request);
  EXPECT(result.kind == thinner_PuzzleOrProblem_ok && result.ok.verdict == thinner_Verdict_off_lesson);
  EXPECT(says(result.ok.statement,
              "Target missed: difficulty 30 is within the 0 to 9223372036854775807 that was asked for."
              " Too many clues: 1990 (at most 1989)."
              " Too few needed hints by technique 7: 10 (at least 18446744073709551615)."));
  thinner_drop_Puzzle(&result.ok);

  // A question would crash the solvers, since they have no row.
  quota.technique = -9;
  result = thinner_thin(NULL, &request);
  EXPECT(result.kind == thinner_PuzzleOrProblem_failed && result.failed.kind == thinner_Problem_quota_not_allowed);
  EXPECT(result.failed.quota_not_allowed == -9);
}

static void test_blanks(void) {
  Row row;
  thinner_Request request = set_up(&row, MAX_CELLS, 0, 0);
  request.blanks = (thinner_IntSlice){row.every_fact + 1, MAX_CELLS / 2 - 1};
  thinner_PuzzleOrProblem result = thinner_thin(&row, &request);
  EXPECT(result.kind == thinner_PuzzleOrProblem_ok && result.ok.verdict == thinner_Verdict_too_hard);
  for (size_t i = 0; i < MAX_CELLS; i++) EXPECT(result.ok.given.data[i] == (i == 0 || i == MAX_CELLS - 1));
  thinner_drop_Puzzle(&result.ok);

  request.blanks = (thinner_IntSlice){row.every_fact, MAX_CELLS / 2};
  result = thinner_thin(&row, &request);
  EXPECT(result.kind == thinner_PuzzleOrProblem_failed && result.failed.kind == thinner_Problem_ambiguous);
  EXPECT(result.failed.ambiguous == thinner_Printable_all_but_blanks);

  // A question would crash the solvers, since they have no row.
  request.blanks = (thinner_IntSlice){(int64_t[]){0, INT64_MIN, INT64_MAX}, 3};
  result = thinner_thin(NULL, &request);
  EXPECT(result.kind == thinner_PuzzleOrProblem_failed && result.failed.kind == thinner_Problem_no_such_blank);
  EXPECT(result.failed.no_such_blank == INT64_MIN);
}

static void test_faulty_solvers(void) {
  Row row;
  thinner_Request request = set_up(&row, 10, 12, 12);
  row.manner = GUESSES;
  thinner_PuzzleOrProblem result = thinner_thin(&row, &request);
  EXPECT(result.kind == thinner_PuzzleOrProblem_failed && result.failed.kind == thinner_Problem_unknown_premise);
  EXPECT(result.failed.unknown_premise == row.premise);

  row.manner = BREAKS_A_CLUE;
  result = thinner_thin(&row, &request);
  EXPECT(result.kind == thinner_PuzzleOrProblem_failed);
  thinner_Text why = thinner_explain(&result.failed);
  EXPECT(says(why, "the solver found a rival that breaks clue 0, which was given"));
  thinner_drop_Text(&why);
}

static void test_running_out_of_memory(void) {
  Row row;
  thinner_Request request = set_up(&row, MAX_CELLS, 12, 12);
  thinner_Heap heap = {.limit = 10000};
  EXPECT(thinner_TRY(&heap, thinner_thin(&row, &request)) == thinner_OUT_OF_MEMORY);
}

// A puzzle that's made with no heap is dropped as usual, and one that's made with a heap needs that heap.
static void test_trying(void) {
  Row row;
  thinner_Request request = set_up(&row, 10, 12, 12);
  thinner_PuzzleOrProblem result;
  EXPECT(thinner_TRY(NULL, result = thinner_thin(&row, &request)) == thinner_RETURNED);
  EXPECT(result.kind == thinner_PuzzleOrProblem_ok && result.ok.difficulty == 12);
  thinner_drop_Puzzle(&result.ok);

  thinner_Heap heap = {0};
  EXPECT(thinner_TRY(&heap, result = thinner_thin(&row, &request)) == thinner_RETURNED);
  EXPECT(result.kind == thinner_PuzzleOrProblem_ok && result.ok.difficulty == 12);
  EXPECT(thinner_TRY(&heap, thinner_drop_Puzzle(&result.ok)) == thinner_RETURNED);

  row.manner = GARBLES;
  EXPECT(thinner_TRY(&heap, thinner_thin(&row, &request)) == thinner_PANICKED);
}

int main(void) {
  test_row(&(size_t){10});
  test_row(&(size_t){MAX_CELLS});
  test_threads();
  test_miss();
  test_lesson();
  test_blanks();
  test_faulty_solvers();
  test_running_out_of_memory();
  test_trying();
  puts("The C interface works.");
}
