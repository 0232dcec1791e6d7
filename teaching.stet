// The words for claims about lessons, taken from NOTES.md and README.md. As in fairness.stet, none
// of this runs, and it calls none of the code that it judges.

import ./facts { Fact }
import ./fairness { is_every_clue, respects_groups }
import ./goal { Goal }
import ./hints { Hint, Technique }
import ./lesson { Lesson, Quota }
import ./problem { Problem }

pub spec fn is_valid(lesson: Lesson, techniques: [Technique]) -> Bool {
  (if lesson.clues is some(clues) { clues.least <= clues.most })
    and lesson.quotas.all_distinct(quota => quota.technique)
    and every quota in lesson.quotas {
      quota.hints.least <= quota.hints.most and is_allowed(quota.technique, techniques)
    }
}

pub spec fn is_fault_of_lesson(problem: Problem, lesson: Lesson, techniques: [Technique]) -> Bool {
  match problem {
    :empty_clue_range => lesson.clues is some(clues) and clues.least > clues.most
    :empty_quota(id) => any quota in lesson.quotas {
      quota.technique == id and quota.hints.least > quota.hints.most
    }
    :quota_not_allowed(id) => not is_allowed(id, techniques)
      and any quota in lesson.quotas { quota.technique == id }
    :repeated_quota(id) => lesson.quotas.count(quota => quota.technique == id) > 1
    else => false
  }
}

spec fn is_allowed(id: Int, techniques: [Technique]) -> Bool {
  any technique in techniques { technique.id == id }
}

pub spec fn printed(given: [Bool]) -> Int { given.count(is_given => is_given) }

pub proof fn every_clue_is_the_most(facts: [Fact], full: [Bool], given: [Bool]) {
  claim if is_every_clue(facts, full) and respects_groups(facts, given) {
    printed(given) <= printed(full)
  }
}

pub spec fn least_clues(lesson: Lesson) -> Int {
  if lesson.clues is some(clues) { clues.least } else { 0 }
}

// No other choice of clues could be returned.
pub spec fn has_enough_or_every_clue(facts: [Fact], least: Int, given: [Bool]) -> Bool {
  printed(given) >= least or is_every_clue(facts, given)
}

pub spec fn hints_by(technique: Int, hints: [Hint]) -> Int {
  hints.count(hint => hint.deduction.technique == technique)
}

// Only a needed hint counts as practice.
pub spec fn practice_at(technique: Int, hints: [Hint]) -> Int {
  hints.count(hint => hint.deduction.technique == technique and hint.is_needed)
}

pub spec fn meets(lesson: Lesson, given: [Bool], hints: [Hint]) -> Bool {
  opaque
  (if lesson.clues is some(clues) { clues.least <= printed(given) <= clues.most })
    and every quota in lesson.quotas {
      practice_at(quota.technique, hints) >= quota.hints.least
        and hints_by(quota.technique, hints) <= quota.hints.most
    }
}

pub spec fn is_on_target(goal: Goal, given: [Bool], hints: [Hint], difficulty: Int) -> Bool {
  goal.target.easiest <= difficulty <= goal.target.hardest and meets(goal.lesson, given, hints)
}

// There's a sentence for each part of the lesson that isn't met, and for no other.
pub spec fn complaints(lesson: Lesson, given: [Bool], hints: [Hint]) -> [u8] {
  opaque
  about_clues(lesson, given) + lesson.quotas.flat_map(quota => about_quota(quota, hints))
}

pub spec fn about_clues(lesson: Lesson, given: [Bool]) -> [u8] {
  clues = lesson.clues else return []
  count = printed(given)
  said_if(count < clues.least, " Too few clues: {count} (at least {clues.least}).")
    + said_if(count > clues.most, " Too many clues: {count} (at most {clues.most}).")
}

pub spec fn about_quota(quota: Quota, hints: [Hint]) -> [u8] {
  id = quota.technique
  least = quota.hints.least
  most = quota.hints.most
  needed = practice_at(id, hints)
  all = hints_by(id, hints)
  said_if(needed < least, " Too few needed hints by technique {id}: {needed} (at least {least}).")
    + said_if(all > most, " Too many hints by technique {id}: {all} (at most {most}).")
}

spec fn said_if(is_so: Bool, sentence: [u8]) -> [u8] {
  if is_so { sentence } else { [] }
}
