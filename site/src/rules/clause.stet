// A replacement clause, as the captioner wrote it.
import json { Json }
import ./matching { Neighbors, Pattern }
import ./words

// The id of a clause that hasn't been saved.
pub const unsaved = 0

// A clause that names no programs is for all of them. An empty replacement removes what was heard.
pub data Clause {
  key id: Int = unsaved,
  heard: Text = "",
  replacement: Text = "",
  programs: List<Text> = [],
  only_after: List<Text> = [],
  never_after: List<Text> = [],
  only_before: List<Text> = [],
  never_before: List<Text> = [],
  is_on: Bool = true,
}

pub Clause is Json

pub table Condition | label: Str     | hint: Str {
  only_after        | "Only after"   | "any word"
  never_after       | "Never after"  | "no exceptions"
  only_before       | "Only before"  | "any word"
  never_before      | "Never before" | "no exceptions"
}

pub fn Clause.phrases(self, condition: Condition) -> edit List<Text> {
  match condition {
    :only_after => @only_after
    :never_after => @never_after
    :only_before => @only_before
    :never_before => @never_before
  }
}

pub fn Clause.title(self) -> Text {
  "{@heard} → {if @replacement.is_empty() { "nothing" } else { @replacement }}"
}

// What stops a clause from being saved, if anything.
pub fn Clause.problem(self) -> Text? {
  if words.phrase(@heard).is_empty() { return "Enter the words that the recognizer hears." }
  for condition in Condition.all {
    if @phrases(condition).first_where(text => words.phrase(text).is_empty()) is some(text) {
      return "Clauses ignore punctuation, so “{text}” can’t be a condition."
    }
  }

  both = try (in_both(@only_after, @never_after) else in_both(@only_before, @never_before))
  "“{both}” can’t be both required and forbidden."
}

fn in_both(required: [Text], forbidden: [Text]) -> Text? {
  required.first_where(text => forbidden.any(other => words.phrase(other) == words.phrase(text)))
}

// This is none for a clause that has no words to listen for.
pub fn Clause.pattern(self) -> Pattern? {
  heard = words.phrase(@heard)
  if heard.is_empty() { return none }
  Pattern {
    clause_id: @id,
    heard,
    replacement: words.tidy(@replacement),
    preceding: neighbors(@only_after, @never_after),
    following: neighbors(@only_before, @never_before),
  }
}

fn neighbors(required: [Text], forbidden: [Text]) -> Neighbors {
  Neighbors {
    required: required.map(text => words.phrase(text)),
    forbidden: forbidden.map(text => words.phrase(text)),
  }
}

pub fn Clause.is_for(self, program: Str) -> Bool { @programs.is_empty() or @programs.has(program) }

spec fn is_meant_for(clause: Clause, program: Str) -> Bool {
  clause.is_on and (clause.programs.size == 0 or any name in clause.programs { name == program })
}

pub fn patterns_for(clauses: [Clause], program: Str) -> List<Pattern> {
  // A program gets every clause that's switched on and meant for it, and no other.
  claim every clause in clauses {
    if is_meant_for(clause, program) and clause.pattern() is some(pattern) { result.has(pattern) }
  }

  claim every pattern in result {
    any clause in clauses {
      is_meant_for(clause, program) and clause.pattern() == pattern
    }
  }

  clauses
    .filter(clause => clause.is_on and clause.is_for(program))
    .filter_map(clause => clause.pattern())
}
