// What each kind of puzzle provides. rules.c answers the library's questions with it.
#ifndef RULES_H
#define RULES_H

#include <stdbool.h>
#include <stdint.h>

typedef struct Rules Rules;
#define thinner_Rules Rules *
#include "thinner.h"

enum { MAX_SIDE = 16, MAX_CELLS = MAX_SIDE * MAX_SIDE, MAX_FACTS = MAX_CELLS * MAX_SIDE };

typedef struct {
  size_t size;
  int64_t items[MAX_FACTS];
} FactList;

// Each kind's own struct begins with this one, and is freed with free().
struct Rules {
  thinner_Fact facts[MAX_FACTS];
  size_t fact_count;

  // Returns a kind of thinner_Uniqueness, and for a rival, fills in `false_facts`.
  uint8_t (*find_rival)(Rules *, const bool *given);
  // Returns true if the technique gets anywhere, and fills in `premises`, `conclusions` and `detail`.
  bool (*deduce)(Rules *, const bool *known, int64_t technique);

  void (*print_clues)(const Rules *, const bool *given, const FactList *blanks);
  void (*print_fact)(const Rules *, int64_t fact);
  void (*print_reason)(const Rules *, const thinner_Deduction *);

  // The library copies each answer, so these are reused for the next one.
  FactList false_facts, premises, conclusions;
  int64_t detail;
};

// What a kind of puzzle also provides if it has cells. They're counted from 0, along the rows.
typedef struct {
  // Reads a name such as r2c3. Returns false if a puzzle of this size has no such cell.
  bool (*read)(int size, const char *name, int *cell);
  // Returns the fact that gives the number in a cell.
  int64_t (*answer_in)(const Rules *, int cell);
} Cells;

bool has_fact(const FactList *list, int64_t fact);

// Adds a fact to a list, unless it's there already.
void add_fact(FactList *list, int64_t fact);

void shuffle(int *items, int count, uint64_t *seed);

// A sudoku whose boxes are 2, 3 or 4 cells wide. This returns NULL if there's no memory.
enum { ONLY_PLACE, ONLY_NUMBER, LOCKED };
Rules *new_sudoku(int box, uint64_t seed);
extern const Cells sudoku_cells;

// A queue of 2 to 7 people. This also returns NULL if there's no memory.
enum { LAST_CHOICE, COMPARE };
Rules *new_queue(int people, uint64_t seed);

#endif
