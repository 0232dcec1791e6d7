// A logic puzzle: in what order do some people stand in a queue? Unlike a sudoku's, its clues aren't
// parts of the answer.
#include <stdio.h>
#include <stdlib.h>
#include <string.h>
#include "rules.h"

enum { MAX_PEOPLE = 7 };
static const char *names[MAX_PEOPLE] = {"Ann", "Bo", "Cal", "Dev", "Eli", "Flo", "Gus"};
static const char *ordinals[MAX_PEOPLE] = {"1st", "2nd", "3rd", "4th", "5th", "6th", "7th"};

// A fact says that this is so, or that it isn't. For AT, `b` is a place, and otherwise a person.
typedef struct {
  enum { AT, AHEAD_OF, NEXT_TO } relation;
  int a, b;
  bool is_so;
} Statement;

// The first facts are the ones about places, in the order that `fact_at` gives.
typedef struct {
  Rules rules;
  int people, place_of[MAX_PEOPLE];
  Statement statements[2 * MAX_PEOPLE * MAX_PEOPLE];
} Queue;

static int fact_at(const Queue *q, int person, int place) { return person * q->people + place; }

static bool fits(Statement s, int place_of_a, int place_of_b) {
  if (s.relation == AT) return (place_of_a == s.b) == s.is_so;
  if (place_of_a == place_of_b) return false;
  return (s.relation == AHEAD_OF ? place_of_a < place_of_b : abs(place_of_a - place_of_b) == 1) == s.is_so;
}

// Places each person from this one on, in any order but the solution's that fits the given facts.
static bool arrange(const Queue *q, const bool *given, int *place_of, int person, unsigned taken) {
  if (person == q->people) return memcmp(place_of, q->place_of, q->people * sizeof(int)) != 0;
  for (int place = 0; place < q->people; place++) {
    bool is_possible = !(taken >> place & 1);
    place_of[person] = place;
    for (size_t fact = 0; fact < q->rules.fact_count && is_possible; fact++) {
      Statement s = q->statements[fact];
      int latest = s.relation == AT || s.a > s.b ? s.a : s.b;
      if (given[fact] && latest == person) is_possible = fits(s, place_of[s.a], place_of[s.b]);
    }
    if (is_possible && arrange(q, given, place_of, person + 1, taken | 1u << place)) return true;
  }
  return false;
}

static uint8_t find_rival(Rules *rules, const bool *given) {
  const Queue *q = (Queue *)rules;
  int place_of[MAX_PEOPLE] = {0};
  if (!arrange(q, given, place_of, 0, 0)) return thinner_Uniqueness_unique;
  for (size_t fact = 0; fact < rules->fact_count; fact++) {
    Statement s = q->statements[fact];
    if (!fits(s, place_of[s.a], place_of[s.b])) add_fact(&rules->false_facts, fact);
  }
  return thinner_Uniqueness_rival;
}

// Returns a known fact that keeps the person out of the place, or -1 if there's none.
static int obstacle(const Queue *q, const bool *known, int person, int place) {
  for (int other = 0; other < q->people; other++) {
    int placed = fact_at(q, other, q->place_of[other]);
    if (known[placed] && (other == person) != (q->place_of[other] == place)) return placed;
  }
  int fact = fact_at(q, person, place);
  return known[fact] && !q->statements[fact].is_so ? fact : -1;
}

// Places a person, if they have no other place or, going the other way, if the place has no one else.
static bool last_choice(Queue *q, const bool *known, int person, int place, bool is_by_place) {
  q->rules.premises.size = 0;
  if (known[fact_at(q, person, place)] || obstacle(q, known, person, place) >= 0) return false;
  for (int other = 0; other < q->people; other++) {
    if (other == (is_by_place ? person : place)) continue;
    int why = is_by_place ? obstacle(q, known, other, place) : obstacle(q, known, person, other);
    if (why < 0) return false;
    add_fact(&q->rules.premises, why);
  }
  add_fact(&q->rules.conclusions, fact_at(q, person, place));
  q->rules.detail = is_by_place;
  return true;
}

// Rules out each place for one person in a clue that would leave the other with nowhere to stand.
static bool compare(Queue *q, const bool *known, int clue, int person, int other) {
  Statement s = q->statements[clue];
  q->rules.premises.size = 0;
  add_fact(&q->rules.premises, clue);
  for (int place = 0; place < q->people; place++) {
    if (obstacle(q, known, person, place) >= 0) continue;
    size_t size_before = q->rules.premises.size;
    bool has_room = false;
    for (int theirs = 0; theirs < q->people && !has_room; theirs++) {
      if (!(person == s.a ? fits(s, place, theirs) : fits(s, theirs, place))) continue;
      int why = obstacle(q, known, other, theirs);
      if (why < 0) has_room = true;
      else add_fact(&q->rules.premises, why);
    }
    if (has_room) q->rules.premises.size = size_before;
    else add_fact(&q->rules.conclusions, fact_at(q, person, place));
  }
  q->rules.detail = other;
  return q->rules.conclusions.size > 0;
}

static bool deduce(Rules *rules, const bool *known, int64_t technique) {
  Queue *q = (Queue *)rules;
  for (size_t fact = 0; fact < rules->fact_count; fact++) {
    Statement s = q->statements[fact];
    if (technique == LAST_CHOICE && s.relation == AT) {
      if (last_choice(q, known, s.a, s.b, false) || last_choice(q, known, s.a, s.b, true)) return true;
    } else if (technique == COMPARE && s.relation != AT && known[fact]) {
      if (compare(q, known, fact, s.a, s.b) || compare(q, known, fact, s.b, s.a)) return true;
    }
  }
  return false;
}

static void print_fact(const Rules *rules, int64_t fact) {
  Statement s = ((const Queue *)rules)->statements[fact];
  printf("%s %s ", names[s.a], s.is_so ? "is" : "isn't");
  if (s.relation == AT) printf("%s", ordinals[s.b]);
  else printf("%s %s", s.relation == AHEAD_OF ? "somewhere ahead of" : "next to", names[s.b]);
}

static void print_clues(const Rules *rules, const bool *given, const FactList *blanks) {
  (void)blanks;
  const Queue *q = (const Queue *)rules;
  for (int person = 0; person < q->people; person++) {
    printf("%s%s", person == 0 ? "" : person == q->people - 1 ? " and " : ", ", names[person]);
  }
  puts(" are in a queue. In what order?\n");
  for (size_t fact = 0; fact < rules->fact_count; fact++) {
    if (!given[fact]) continue;
    printf("  - ");
    print_fact(rules, fact);
    puts(".");
  }
}

static void print_reason(const Rules *rules, const thinner_Deduction *deduction) {
  (void)rules;
  if (deduction->technique == COMPARE) printf("that would leave no place for %s", names[deduction->detail]);
  else printf(deduction->detail ? "no one else can be" : "no other place is left");
}

// Each statement is a group of its own, and nobody's place is ever given away.
static void add_statement(Queue *q, Statement s) {
  size_t fact = q->rules.fact_count++;
  s.is_so = true;
  s.is_so = fits(s, q->place_of[s.a], q->place_of[s.b]);
  q->statements[fact] = s;
  bool is_answer = s.relation == AT && s.is_so;
  q->rules.facts[fact] = (thinner_Fact){
    .clue = {.kind = is_answer ? thinner_Clue_hidden : thinner_Clue_in_group, .in_group = fact},
    .is_answer = is_answer,
  };
}

Rules *new_queue(int people, uint64_t seed) {
  Queue *q = calloc(1, sizeof *q);
  if (!q) return NULL;
  q->people = people;
  for (int person = 0; person < people; person++) q->place_of[person] = person;
  shuffle(q->place_of, people, &seed);

  for (int i = 0; i < people * people; i++) add_statement(q, (Statement){.relation = AT, .a = i / people, .b = i % people});
  for (int a = 0; a < people; a++) {
    for (int b = 0; b < people; b++) {
      if (q->place_of[a] < q->place_of[b]) add_statement(q, (Statement){.relation = AHEAD_OF, .a = a, .b = b});
      if (a < b) add_statement(q, (Statement){.relation = NEXT_TO, .a = a, .b = b});
    }
  }
  q->rules.find_rival = find_rival;
  q->rules.deduce = deduce;
  q->rules.print_clues = print_clues;
  q->rules.print_fact = print_fact;
  q->rules.print_reason = print_reason;
  return &q->rules;
}
