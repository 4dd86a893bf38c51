import ./project { Program }
import ./sample { kent }
import ./transcript

const town = Clause { id: 1, heard: "seven oaks", replacement: "Sevenoaks" }

fn recorded(heard: Str, corrected: Str) -> Recording {
  Program { name: "News", transcript: "0 {heard}", corrected }.recording(kent.abbreviations)
}

fn first_mistake(recording: Recording, clauses: [Clause]) -> Finding {
  Review(recording, clauses, 900).findings.first_where(it => it.verdict is not :right | :fixed)
    else panic("it has a mistake")
}

test "a trial counts the draft's own uses, and what all the clauses do in every program" {
  draft = Clause { heard: "made stone", replacement: "Maidstone" }
  tried = Trial(
    draft,
    kent.clauses,
    kent.programs.map(it => it.recording(kent.abbreviations)),
    kent.limit,
  )
  expect tried.uses == 5 and tried.total == Tally { fixed: 16, broken: 2, left: 4 }
  expect tried.sightings.map(it => "{it.program} {it.finding.verdict.name}")
    == ["1 broken", "0 fixed", "0 fixed", "1 fixed", "2 fixed"]
}

test "a suggested clause fixes its miss, and doesn't double the punctuation" {
  recording = recorded("in “Seven oaks,” today", "in “Sevenoaks,” today")
  suggested =
    suggested_clause(first_mistake(recording, []), recording) else panic("it can be fixed")
  expect suggested == Clause { heard: "seven oaks", replacement: "Sevenoaks" }
  expect Trial(suggested, [], [recording], 900).total == Tally { fixed: 1 }
}

test "no clause is suggested for words that were never heard, or for more than six" {
  (heard, corrected, is_suggested) = each(
    ("good all", "good evening all", false),
    ("a b c d e f", "x", true),
    ("a b c d e f g", "x", false),
    ("x", "a b c d e f g", false),
  )

  recording = recorded(heard, corrected)
  suggested = suggested_clause(first_mistake(recording, []), recording)
  expect (suggested is not none) == is_suggested
}

test "each exception that's offered keeps the clause away from the new mistake" {
  recording = recorded("wind Felled seven oaks, down here", "wind Felled seven oaks, down here")
  offered = exceptions(first_mistake(recording, [town]), recording)
  expect offered == [(Condition.never_after, "felled"), (Condition.never_before, "down")]
  for (condition, word) in offered {
    var draft = copy town
    draft.phrases(condition).push(word)
    expect Trial(draft, [town], [recording], 900).uses == 0
  }
}

test "no exception is offered for a side that has no word" {
  recording = recorded(each("seven oaks", "— seven oaks …"), "seven oaks")
  expect exceptions(first_mistake(recording, [town]), recording).is_empty()
}

test "no exception is offered from another sentence" {
  (heard, expected) = each(
    ("It rained. Seven oaks came", "came"),
    ("in seven oaks! It rained", "in"),
    ("so\n1 - seven oaks\n2 - so", ""),
    ("Dr. seven oaks... so", "dr so"),
  )

  recording = recorded(heard, heard.replace("\n1", "").replace("\n2", ""))
  expect exceptions(first_mistake(recording, [town]), recording).map(it => it.1).join(" ")
    == expected
}

test "a wrong capital offers the exceptions that keep away the removal which left it" {
  filler = Clause { id: 1, heard: "um" }
  recording = recorded("Um, eggs are up", "eggs are up")
  expect exceptions(first_mistake(recording, [filler]), recording)
    == [(Condition.never_before, "eggs")]
  expect Trial(filler, [], [recording], 900).sightings[0].finding.shown == "Eggs"
}

test "punctuation that stands alone doesn't get a clause past its exception" {
  (heard, condition) = each(
    ("seven oaks — fell", Condition.never_before),
    ("fell : « seven oaks »", Condition.never_after),
  )

  var draft = copy town
  draft.phrases(condition).push("fell")
  expect Trial(draft, [], [recorded(heard, heard)], 3000).total == Tally {}
}

test "a suggested clause fixes a miss that has a dash in it" {
  recording = recorded("in seven — oaks today", "in Sevenoaks today")
  suggested =
    suggested_clause(first_mistake(recording, []), recording) else panic("it can be fixed")
  expect Trial(suggested, [], [recording], 900).total == Tally { fixed: 1 }
}

test "a suggested clause leaves just the apostrophes that the copy has" {
  (heard_start, copy_start) = each(("", ""), ("’", ""), ("“'", "“"), ("‘", "‘"), ("'(", "'("))
  (heard_end, copy_end) = each(("", ""), ("'", ""), ("’,", ","), ("'", "'"), (".’", ".’"))
  corrected = "in {copy_start}Sevenoaks{copy_end} today"
  recording = recorded("in {heard_start}seven oaks{heard_end} today", corrected)
  suggested =
    suggested_clause(first_mistake(recording, []), recording) else panic("it can be fixed")
  expect Review(recording, [suggested], 900).captions.shown.map(it => it.text).join(" ")
    == corrected
}

test "a suggested clause names an abbreviation's stop just where the copy has none" {
  (heard, corrected, typed) = each(
    ("ask (Dr.) Jones", "ask (Doctor) Jones", "dr."),
    ("the U.S. said", "the US said", "u.s."),
    ("ask Mr. Jones", "ask Dr. Jones", "mr"),
    ("on High St.", "on High Street.", "st"),
  )

  recording = recorded(heard, corrected)
  suggested =
    suggested_clause(first_mistake(recording, []), recording) else panic("it can be fixed")
  expect suggested.heard == typed
  expect Review(recording, [suggested], 900).captions.shown.map(it => it.text).join(" ")
    == corrected
}

test "a suggested clause doesn't name a stop that ends a sentence" {
  recording = recorded("ask Prof. Jones", "ask Professor Jones")
  expect suggested_clause(first_mistake(recording, []), recording)?.heard == "prof"
}

table Dash    | text: Str {
  hyphen      | "-"
  hyphens     | "---"
  spaced      | "- -"
  with_comma  | "-,"
  with_quote  | "“-"
  bracketed   | "(-)"
  true_hyphen | "\u{2010}"
  unbreakable | "\u{2011}"
  figure      | "\u{2012}"
  short       | "–"
  long        | "—"
  bar         | "\u{2015}"
  minus       | "\u{2212}"
  double      | "\u{2e3a}"
  wide        | "\u{ff0d}"
}

// What can be between two words of a transcript.
table Break | text: Str {
  space     | " "
  unbroken  | "\u{a0}"
  line      | "\n"
  cue       | "\n\n0 --> 1\n"
}

test "no dash that stands alone gets a clause past an exception, or keeps it from a match" (
  dashes: List<(Dash, Break)>,
  first: Break,
  is_in_exception: Bool,
) {
  gap = first.text + dashes.map(((dash, after)) => "{dash.text}{after.text}").join("")
  (condition, said) = each(
    (Condition.never_before, "seven oaks all fell"),
    (Condition.never_after, "all fell seven oaks"),
  )

  heard = transcript.read("0 --> 1\n{said.replace(" ", gap)}")
  recording = Recording("News", heard, "", true)
  expect Trial(town, [], [recording], 3000).uses == 1

  var draft = copy town
  typed = if is_in_exception { dashes.map(it => it.0.text).join(" ") } else { "" }
  draft.phrases(condition).push("{typed} all {typed} fell {typed}")
  expect Trial(draft, [], [recording], 3000).uses == 0
  draft.phrases(condition) = ["all fell"]
  expect Trial(draft, [], [recording], 3000).uses == 0
}

table Joint   | text: Str {
  space       | " "
  spaced      | " - "
  short       | "–"
  long        | "—"
  doubled     | "——"
  bar         | "\u{2015}"
  leading_bar | " \u{2015}"
  among_marks | ",—“"
}

test "an exception holds however dashes join its words to each other and to the next" (
  inner: Joint,
  outer: Joint,
  typed: Joint,
) {
  for (condition, heard) in [
    (Condition.never_before, "seven oaks all{inner.text}fell{outer.text}down"),
    (Condition.never_after, "down{outer.text}all{inner.text}fell seven oaks"),
  ] {
    for (exception, uses) in [("all{typed.text}fell", 0), ("all{typed.text}felled", 1)] {
      var draft = copy town
      draft.phrases(condition).push(exception)
      expect Trial(draft, [], [recorded(heard, heard)], 3000).uses == uses
    }
  }
}

test "an exception is waited for after a dash has joined its first words" {
  draft = Clause { ..town, never_before: ["all fell down"] }
  (last, uses) = each(("down", 0), ("over", 1))
  expect Trial(draft, [], [recorded("seven oaks all—fell {last}", "")], 3000).uses == uses
}

test "a hyphen that touches a word makes it a different one to an exception" {
  draft = Clause { ..town, never_before: ["fell"] }
  heard = "seven oaks {each("fell-walking", "-fell", "fell--and")}"
  expect Trial(draft, [], [recorded(heard, heard)], 3000).uses == 1
}

// Marks that can open a figure, and leave it the same figure.
table Lead | text: Str {
  bracket  | "("
  quote    | "“"
  dots     | "..."
  ellipsis | "…"
  dash     | "—"
}

table Figure | text: Str {
  whole      | "5"
  fraction   | ".5"
  small      | ".05"
  mixed      | "0.5"
  negative   | "-.5"
  arabic     | "٥"
  arabic_bit | ".٥"
}

// An ellipsis would run into a figure's point, so there it's written apart.
fn led(marks: [Lead], figure: Figure) -> Text {
  lead = marks.map(it => it.text).join("")
  gap = if lead.ends_with(".") and figure.text.starts_with(".") { " " } else { "" }
  "{lead}{gap}{figure.text}"
}

test "whatever marks are around two figures, they count as the same only if they are" (
  said: Figure,
  meant: Figure,
  heard_lead: List<Lead>,
  copy_lead: List<Lead>,
) {
  (heard, corrected) = ("{led(heard_lead, said)}, up", "{led(copy_lead, meant)} up.")
  recording = recorded(heard, corrected)
  is_same = said == meant
  expect Review(recording, [], 900).tally.left == (if is_same { 0 } else { 1 })
  expect Trial(Clause { heard: meant.text }, [], [recording], 900).uses
    == (if is_same { 1 } else { 0 })

  // An exception tells them apart too, where a dash has joined them to another word.
  excepted = Clause { ..town, never_after: [meant.text], never_before: [meant.text] }
  for joined in ["up—{said.text} seven oaks", "seven oaks {said.text}—up"] {
    expect Trial(excepted, [], [recorded(joined, "")], 3000).uses == (if is_same { 0 } else { 1 })
  }

  // The clause that's offered shows the copy's figure.
  if is_same { return }
  suggested =
    suggested_clause(first_mistake(recording, []), recording) else panic("it can be fixed")
  report = Review(recording, [suggested], 900)
  expect report.tally == Tally { fixed: 1 }
  expect report.captions.shown[0].text.replace(" ", "")
    == "{heard_lead.map(it => it.text).join("")}{meant.text},"
}
