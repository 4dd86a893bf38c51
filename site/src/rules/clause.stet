// A replacement clause, as the captioner wrote it.
import json { Json }
import ./matching { Neighbors, Pattern }
import ./replacements
import ./words { Phrase }

// The id of a clause that hasn't been saved.
pub const unsaved = 0

// A clause that names no programs is for all of them. An empty replacement removes what was heard.
pub data Clause {
  key id: Int = unsaved,
  heard: Text = "",
  replacement: Text = "",
  takes_comma: Bool = false,
  programs: List<Text> = [],
  only_at_start: Bool = false,
  only_after: List<Text> = [],
  never_after: List<Text> = [],
  only_before: List<Text> = [],
  never_before: List<Text> = [],
  is_on: Bool = true,
}

pub Clause is Json

pub table Condition | label: Str     | hint: Str {
  only_after        | "Only after"   | "any word"
  never_after       | "Never after"  | "no exceptions"
  only_before       | "Only before"  | "any word"
  never_before      | "Never before" | "no exceptions"
}

pub fn Clause.phrases(self, condition: Condition) -> edit List<Text> {
  match condition {
    :only_after => @only_after
    :never_after => @never_after
    :only_before => @only_before
    :never_before => @never_before
  }
}

pub fn Clause.title(self) -> Text {
  "{@heard} → {if @replacement.is_empty() { "nothing" } else { @replacement }}"
}

// What stops a clause from being saved, if anything.
pub fn Clause.problem(self) -> Text? {
  if words.phrase(@heard).is_empty() { return "Enter the words that the recognizer hears." }
  for condition in Condition.all {
    if @phrases(condition).first_where(text => words.phrase(text).is_empty()) is some(text) {
      return "Clauses ignore punctuation, so “{text}” can’t be a condition."
    }
  }

  if @takes_comma and not words.tidy(@replacement).is_empty() {
    return "Only a clause that shows nothing can take the comma before it."
  }

  if @only_at_start and not @only_after.is_empty() {
    return "Nothing comes before a sentence’s start, so this clause can’t have an “Only after”."
  }

  both = try (in_both(@only_after, @never_after) else in_both(@only_before, @never_before))
  "“{both}” can’t be both required and forbidden."
}

fn in_both(required: [Text], forbidden: [Text]) -> Text? {
  required.first_where(text => forbidden.any(other => words.phrase(other) == words.phrase(text)))
}

// This is none for a clause that has no words to listen for.
pub fn Clause.pattern(self) -> Pattern? {
  claim (result is none) == words.phrase(@heard).is_empty()
  claim if result is some(pattern) {
    pattern.clause_id == @id
      and pattern.heard == words.phrase(@heard)
      and pattern.replacement == words.tidy(@replacement)
      and pattern.takes_comma == (@takes_comma and pattern.replacement.is_empty())
      and pattern.named == replacements.named_marks(@heard)
      and pattern.only_at_start == @only_at_start
      and are_phrases_of(pattern.preceding.required, @only_after)
      and are_parted_phrases_of(pattern.preceding.forbidden, @never_after)
      and are_phrases_of(pattern.following.required, @only_before)
      and are_parted_phrases_of(pattern.following.forbidden, @never_before)
  }

  heard = words.phrase(@heard)
  if heard.is_empty() { return none }
  replacement = words.tidy(@replacement)
  Pattern {
    clause_id: @id,
    heard,
    takes_comma: @takes_comma and replacement.is_empty(),
    replacement,
    named: replacements.named_marks(@heard),
    only_at_start: @only_at_start,
    preceding: neighbors(@only_after, @never_after),
    following: neighbors(@only_before, @never_before),
  }
}

spec fn are_phrases_of(phrases: [Phrase], texts: [Text]) -> Bool {
  phrases.size == texts.size and every i in 0..texts.size { phrases[i] == words.phrase(texts[i]) }
}

spec fn are_parted_phrases_of(phrases: [Phrase], texts: [Text]) -> Bool {
  phrases.size == texts.size
    and every i in 0..texts.size { phrases[i] == words.parted_phrase(texts[i]) }
}

fn neighbors(required: [Text], forbidden: [Text]) -> Neighbors {
  Neighbors {
    required: required.map(text => words.phrase(text)),
    forbidden: forbidden.map(text => words.parted_phrase(text)),
  }
}

pub fn Clause.is_for(self, program: Str) -> Bool { @programs.is_empty() or @programs.has(program) }

spec fn is_meant_for(clause: Clause, program: Str) -> Bool {
  clause.is_on and (clause.programs.size == 0 or any name in clause.programs { name == program })
}

spec fn is_used(clause: Clause, program: Str) -> Bool {
  is_meant_for(clause, program) and clause.pattern() is not none
}

// How many of the clauses above this one the program uses.
spec fn rank(clauses: [Clause], program: Str, at: Int) -> Int {
  clauses[..at].count(clause => is_used(clause, program))
}

// Whether these are the patterns of just the clauses that a program uses, in the list's order.
pub spec fn are_patterns_for(patterns: [Pattern], clauses: [Clause], program: Str) -> Bool {
  patterns.size == rank(clauses, program, clauses.size) and every at in 0..clauses.size {
    if is_used(clauses[at], program) {
      patterns.get(rank(clauses, program, at)) == clauses[at].pattern()
    }
  }
}

pub fn patterns_for(clauses: [Clause], program: Str) -> List<Pattern> {
  // A program gets every clause that's switched on and meant for it, and no other.
  claim every clause in clauses {
    if is_meant_for(clause, program) and clause.pattern() is some(pattern) { result.has(pattern) }
  }

  claim every pattern in result {
    any clause in clauses {
      is_meant_for(clause, program) and clause.pattern() == pattern
    }
  }

  // They keep their order, which breaks a tie between two matches.
  claim are_patterns_for(result, clauses, program)

  var patterns = List<Pattern>()
  for at, clause in clauses {
    invariant patterns.size == rank(clauses, program, at)
    invariant every above in 0..at {
      if is_used(clauses[above], program) {
        patterns.get(rank(clauses, program, above)) == clauses[above].pattern()
      }
    }

    if not clause.is_on or not clause.is_for(program) { continue }
    if clause.pattern() is some(pattern) { patterns.push(pattern) }
  }

  patterns
}

// Of two clauses that replace as many words, the one that's higher in the list beats the other.
pub proof fn higher_clause_wins_a_tie(
  patterns: [Pattern],
  clauses: [Clause],
  program: Str,
  higher: Size,
  lower: Size,
) {
  require are_patterns_for(patterns, clauses, program) and higher < lower < clauses.size
  require is_used(clauses[higher], program) and is_used(clauses[lower], program)
  require words.phrase(clauses[higher].heard).size == words.phrase(clauses[lower].heard).size

  claim matching.beats(patterns, rank(clauses, program, higher), rank(clauses, program, lower))
  claim not matching.beats(patterns, rank(clauses, program, lower), rank(clauses, program, higher))
}
