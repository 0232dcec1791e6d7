// The two functions that the library calls, and helpers for each kind of puzzle.
#include "rules.h"

// A capacity of 0 tells the library that the memory is ours.
static thinner_IntList lend(FactList *list) { return (thinner_IntList){list->items, list->size, 0}; }

thinner_Uniqueness thinner_Solver_find_rival(Rules *rules, thinner_BoolSlice given) {
  rules->false_facts.size = 0;
  uint8_t kind = rules->find_rival(rules, given.data);
  return (thinner_Uniqueness){.kind = kind, .rival = lend(&rules->false_facts)};
}

thinner_DeductionOrNone thinner_Solver_next_deduction(Rules *rules, thinner_BoolSlice known,
                                                      thinner_IntSlice techniques) {
  for (size_t i = 0; i < techniques.size; i++) {
    rules->premises.size = rules->conclusions.size = 0;
    if (!rules->deduce(rules, known.data, techniques.data[i])) continue;
    thinner_Deduction deduction = {
      .technique = techniques.data[i],
      .premises = lend(&rules->premises),
      .conclusions = lend(&rules->conclusions),
      .detail = rules->detail,
    };
    return (thinner_DeductionOrNone){.is_some = true, .value = deduction};
  }
  return (thinner_DeductionOrNone){.is_some = false};
}

bool has_fact(const FactList *list, int64_t fact) {
  for (size_t i = 0; i < list->size; i++) {
    if (list->items[i] == fact) return true;
  }
  return false;
}

void add_fact(FactList *list, int64_t fact) {
  if (!has_fact(list, fact)) list->items[list->size++] = fact;
}

void shuffle(int *items, int count, uint64_t *seed) {
  for (int i = count - 1; i > 0; i--) {
    *seed = *seed * 6364136223846793005u + 1442695040888963407u;
    int j = (*seed >> 33) % (i + 1), item = items[i];
    items[i] = items[j];
    items[j] = item;
  }
}
