// No dash gets a clause past its exception. punctuation.tests tries every other mark.
import ./clause { Clause, Condition }
import ./helpers { recorded, town }
import ./review { Recording, Tally }
import ./transcript
import ./trial { Trial }

test "punctuation that stands alone doesn't get a clause past its exception" {
  (heard, condition) = each(
    ("seven oaks — fell", Condition.never_before),
    ("fell : « seven oaks »", Condition.never_after),
  )

  var draft = copy town
  draft.phrases(condition).push("fell")
  expect Trial(draft, [], [recorded("0 {heard}", heard)], 3000).total == Tally {}
}

table Dash    | text: Str {
  hyphen      | "-"
  hyphens     | "---"
  spaced      | "- -"
  with_comma  | "-,"
  with_quote  | "“-"
  bracketed   | "(-)"
  true_hyphen | "\u{2010}"
  unbreakable | "\u{2011}"
  figure      | "\u{2012}"
  short       | "–"
  long        | "—"
  bar         | "\u{2015}"
  minus       | "\u{2212}"
  double      | "\u{2e3a}"
  wide        | "\u{ff0d}"
}

// What can be between two words of a transcript.
table Break | text: Str {
  space     | " "
  unbroken  | "\u{a0}"
  line      | "\n"
  cue       | "\n\n0 --> 1\n"
}

test "no dash that stands alone gets a clause past an exception, or keeps it from a match" (
  dashes: List<(Dash, Break)>,
  first: Break,
  is_in_exception: Bool,
) {
  gap = first.text + dashes.map(((dash, after)) => "{dash.text}{after.text}").join("")
  (condition, said) = each(
    (Condition.never_before, "seven oaks all fell"),
    (Condition.never_after, "all fell seven oaks"),
  )

  heard = transcript.read("0 --> 1\n{said.replace(" ", gap)}")
  recording = Recording("News", heard, "", true)
  expect Trial(town, [], [recording], 3000).uses == 1

  var draft = copy town
  typed = if is_in_exception { dashes.map(it => it.0.text).join(" ") } else { "" }
  draft.phrases(condition).push("{typed} all {typed} fell {typed}")
  expect Trial(draft, [], [recording], 3000).uses == 0
  draft.phrases(condition) = ["all fell"]
  expect Trial(draft, [], [recording], 3000).uses == 0
}

table Joint   | text: Str {
  space       | " "
  spaced      | " - "
  short       | "–"
  long        | "—"
  hyphens     | "--"
  doubled     | "——"
  bar         | "\u{2015}"
  leading_bar | " \u{2015}"
  among_marks | ",—“"
}

test "an exception holds however dashes join its words to each other and to the next" (
  inner: Joint,
  outer: Joint,
  typed: Joint,
) {
  for (condition, heard) in [
    (Condition.never_before, "seven oaks all{inner.text}fell{outer.text}down"),
    (Condition.never_after, "down{outer.text}all{inner.text}fell seven oaks"),
  ] {
    for (exception, uses) in [("all{typed.text}fell", 0), ("all{typed.text}felled", 1)] {
      var draft = copy town
      draft.phrases(condition).push(exception)
      expect Trial(draft, [], [recorded("0 {heard}", heard)], 3000).uses == uses
    }
  }
}

test "an exception is waited for after a dash has joined its first words" {
  draft = Clause { ..town, never_before: ["all fell down"] }
  (last, uses) = each(("down", 0), ("over", 1))
  expect Trial(draft, [], [recorded("0 seven oaks all—fell {last}", "")], 3000).uses == uses
}

test "a hyphen that touches a word makes it a different one to an exception" {
  draft = Clause { ..town, never_before: ["fell"] }
  heard = "seven oaks {each("fell-walking", "-fell", "fell-")}"
  expect Trial(draft, [], [recorded("0 {heard}", heard)], 3000).uses == 1
}
