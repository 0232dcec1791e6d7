// Sudoku. There's one fact for each cell and number, which says that the cell holds that number, or
// that it doesn't, whichever is true. Numbers are counted from 0, and printed from 1.
#include <stdio.h>
#include <stdlib.h>
#include <string.h>
#include "rules.h"

enum { EMPTY = -1, MAX_GUESSES = 20000 };

// The units are the rows, then the columns, then the boxes.
typedef struct {
  Rules rules;
  int side, cells;
  int solution[MAX_CELLS], units_of[MAX_CELLS][3], cells_of[3 * MAX_SIDE][MAX_SIDE];
} Sudoku;

// What some facts show directly. Each mask has a bit for each number.
typedef struct {
  int number[MAX_CELLS];
  unsigned ruled_out[MAX_CELLS], used[3 * MAX_SIDE];
} Board;

static int fact_of(const Sudoku *s, int cell, int number) { return cell * s->side + number; }

static void set_cell(const Sudoku *s, Board *board, int cell, int number) {
  int changed = number == EMPTY ? board->number[cell] : number;
  for (int i = 0; i < 3; i++) board->used[s->units_of[cell][i]] ^= 1u << changed;
  board->number[cell] = number;
}

static Board board_of(const Sudoku *s, const bool *known) {
  Board board = {0};
  for (int cell = 0; cell < s->cells; cell++) {
    board.number[cell] = EMPTY;
    for (int number = 0; number < s->side; number++) {
      if (!known[fact_of(s, cell, number)]) continue;
      if (number == s->solution[cell]) set_cell(s, &board, cell, number);
      else board.ruled_out[cell] |= 1u << number;
    }
  }
  return board;
}

static unsigned options(const Sudoku *s, const Board *board, int cell) {
  if (board->number[cell] != EMPTY) return 0;
  const int *unit = s->units_of[cell];
  unsigned taken = board->used[unit[0]] | board->used[unit[1]] | board->used[unit[2]];
  return ((1u << s->side) - 1) & ~taken & ~board->ruled_out[cell];
}

// Fills the board with anything but the solution. If it runs out of guesses, they end up negative.
static bool fill(const Sudoku *s, Board *board, int *guesses, uint64_t *seed) {
  int cell = EMPTY, fewest = MAX_SIDE + 1;
  for (int each = 0; each < s->cells && fewest > 1; each++) {
    if (board->number[each] != EMPTY) continue;
    int count = __builtin_popcount(options(s, board, each));
    if (count < fewest) cell = each, fewest = count;
  }
  if (cell == EMPTY) return memcmp(board->number, s->solution, s->cells * sizeof(int)) != 0;

  int numbers[MAX_SIDE], count = 0;
  for (unsigned left = options(s, board, cell); left; left &= left - 1) numbers[count++] = __builtin_ctz(left);
  shuffle(numbers, count, seed);
  for (int i = 0; i < count && --*guesses >= 0; i++) {
    set_cell(s, board, cell, numbers[i]);
    if (fill(s, board, guesses, seed)) return true;
    set_cell(s, board, cell, EMPTY);
  }
  return false;
}

static uint8_t find_rival(Rules *rules, const bool *given) {
  const Sudoku *s = (Sudoku *)rules;
  Board board = board_of(s, given);
  int guesses = MAX_GUESSES;
  uint64_t seed = 0;
  if (!fill(s, &board, &guesses, &seed)) return guesses < 0 ? thinner_Uniqueness_gave_up : thinner_Uniqueness_unique;

  for (int cell = 0; cell < s->cells; cell++) {
    if (board.number[cell] != s->solution[cell]) add_fact(&rules->false_facts, fact_of(s, cell, s->solution[cell]));
  }
  return thinner_Uniqueness_rival;
}

// Adds the known fact that keeps this number out of this empty cell.
static void add_obstacle(Sudoku *s, const Board *board, int cell, int number) {
  int culprit = cell;
  for (int i = 0; i < 3; i++) {
    const int *unit = s->cells_of[s->units_of[cell][i]];
    for (int j = 0; j < s->side; j++) {
      if (board->number[unit[j]] == number) culprit = unit[j];
    }
  }
  add_fact(&s->rules.premises, fact_of(s, culprit, number));
}

static bool is_in(const Sudoku *s, int cell, int unit) { return s->units_of[cell][unit / s->side] == unit; }

// Adds the known facts that keep a number out of a unit's cells, apart from those where it still fits.
static void add_obstacles(Sudoku *s, const Board *board, int unit, int number) {
  for (int i = 0; i < s->side; i++) {
    int cell = s->cells_of[unit][i];
    if (board->number[cell] != EMPTY) add_fact(&s->rules.premises, fact_of(s, cell, board->number[cell]));
    else if (!(options(s, board, cell) >> number & 1)) add_obstacle(s, board, cell, number);
  }
  s->rules.detail = unit;
}

// Lists the cells of a unit where a number fits, and returns how many there are.
static int find_places(const Sudoku *s, const Board *board, int unit, int number, int *places) {
  int count = 0;
  if (board->used[unit] >> number & 1) return 0;
  for (int i = 0; i < s->side; i++) {
    if (options(s, board, s->cells_of[unit][i]) >> number & 1) places[count++] = s->cells_of[unit][i];
  }
  return count;
}

static bool only_place(Sudoku *s, const Board *board, int unit, int number) {
  int places[MAX_SIDE];
  if (find_places(s, board, unit, number, places) != 1) return false;
  add_obstacles(s, board, unit, number);
  add_fact(&s->rules.conclusions, fact_of(s, places[0], number));
  return true;
}

static bool only_number(Sudoku *s, const Board *board, int cell) {
  unsigned left = options(s, board, cell);
  if (__builtin_popcount(left) != 1) return false;
  for (int number = 0; number < s->side; number++) {
    if (left >> number & 1) add_fact(&s->rules.conclusions, fact_of(s, cell, number));
    else add_obstacle(s, board, cell, number);
  }
  return true;
}

// If a number's places in this unit all lie in a second unit, it can't be elsewhere in that one.
static bool locked(Sudoku *s, const Board *board, int unit, int number) {
  int places[MAX_SIDE], others[MAX_SIDE], count = find_places(s, board, unit, number, places);
  for (int i = 0; i < 3 && count > 0; i++) {
    int second = s->units_of[places[0]][i], shared = 0;
    for (int j = 0; j < count; j++) shared += is_in(s, places[j], second);
    if (shared < count) continue;
    for (int j = 0, found = find_places(s, board, second, number, others); j < found; j++) {
      if (!is_in(s, others[j], unit)) add_fact(&s->rules.conclusions, fact_of(s, others[j], number));
    }
  }
  if (s->rules.conclusions.size == 0) return false;
  add_obstacles(s, board, unit, number);
  return true;
}

static bool deduce(Rules *rules, const bool *known, int64_t technique) {
  Sudoku *s = (Sudoku *)rules;
  Board board = board_of(s, known);
  if (technique == ONLY_NUMBER) {
    for (int cell = 0; cell < s->cells; cell++) {
      if (only_number(s, &board, cell)) return true;
    }
    return false;
  }

  // Boxes come first, since people find them easiest to scan.
  for (int unit = 3 * s->side - 1; unit >= 0; unit--) {
    for (int number = 0; number < s->side; number++) {
      if ((technique == ONLY_PLACE ? only_place : locked)(s, &board, unit, number)) return true;
    }
  }
  return false;
}

static bool read_cell(int box, const char *name, int *cell) {
  int side = box * box;
  for (*cell = 0; *cell < side * side; ++*cell) {
    char spelling[32];
    snprintf(spelling, sizeof spelling, "r%dc%d", *cell / side + 1, *cell % side + 1);
    if (!strcmp(name, spelling)) return true;
  }
  return false;
}

static int64_t answer_in(const Rules *rules, int cell) {
  const Sudoku *s = (const Sudoku *)rules;
  return fact_of(s, cell, s->solution[cell]);
}

const Cells sudoku_cells = {.read = read_cell, .answer_in = answer_in};

static void print_clues(const Rules *rules, const bool *given, const FactList *blanks) {
  const Sudoku *s = (const Sudoku *)rules;
  printf("Put 1 to %d in every row, column and box. r2c3 means row 2, column 3.\n", s->side);
  for (int cell = 0; cell < s->cells; cell++) {
    int box = s->units_of[cell][2], row = cell / s->side, column = cell % s->side;
    if (column == 0 && (row == 0 || box != s->units_of[cell - s->side][2])) puts("");
    if (column > 0 && box != s->units_of[cell - 1][2]) printf("  ");
    int64_t fact = answer_in(rules, cell);
    if (given[fact]) printf("%3d", s->solution[cell] + 1);
    else printf(has_fact(blanks, fact) ? "  ?" : "  .");
    if (column == s->side - 1) puts("");
  }
}

static void print_fact(const Rules *rules, int64_t fact) {
  const Sudoku *s = (const Sudoku *)rules;
  int cell = fact / s->side, number = fact % s->side;
  printf("r%dc%d %s %d", cell / s->side + 1, cell % s->side + 1, number == s->solution[cell] ? "is" : "isn't", number + 1);
}

static void print_reason(const Rules *rules, const thinner_Deduction *deduction) {
  const Sudoku *s = (const Sudoku *)rules;
  static const char *unit_names[] = {"row", "column", "box"};
  if (deduction->technique == ONLY_NUMBER) {
    printf("no other number fits there");
    return;
  }
  printf(deduction->technique == ONLY_PLACE ? "it fits nowhere else in %s %d" : "that would leave it no place in %s %d",
         unit_names[deduction->detail / s->side], (int)(deduction->detail % s->side) + 1);
}

Rules *new_sudoku(int box, uint64_t seed) {
  Sudoku *s = calloc(1, sizeof *s);
  if (!s) return NULL;
  s->side = box * box;
  s->cells = s->side * s->side;

  int sizes[3 * MAX_SIDE] = {0};
  for (int cell = 0; cell < s->cells; cell++) {
    int row = cell / s->side, column = cell % s->side;
    int units[] = {row, s->side + column, 2 * s->side + row / box * box + column / box};
    for (int i = 0; i < 3; i++) {
      s->units_of[cell][i] = units[i];
      s->cells_of[units[i]][sizes[units[i]]++] = cell;
    }
  }

  static const bool nothing[MAX_FACTS];
  Board board = board_of(s, nothing);
  while (!fill(s, &board, &(int){MAX_GUESSES}, &seed)) {}
  memcpy(s->solution, board.number, sizeof s->solution);

  // Each cell is grouped with the one opposite, so the pattern looks the same upside down. The other
  // facts stay hidden.
  for (int cell = 0; cell < s->cells; cell++) {
    int opposite = s->cells - 1 - cell;
    s->rules.facts[fact_of(s, cell, s->solution[cell])] = (thinner_Fact){
      .clue = {.kind = thinner_Clue_in_group, .in_group = cell < opposite ? cell : opposite},
      .is_answer = true,
    };
  }
  s->rules.fact_count = s->cells * s->side;
  s->rules.find_rival = find_rival;
  s->rules.deduce = deduce;
  s->rules.print_clues = print_clues;
  s->rules.print_fact = print_fact;
  s->rules.print_reason = print_reason;
  return &s->rules;
}
