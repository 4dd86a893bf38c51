import ./project { Program }
import ./sample { kent }
import ./transcript

const town = Clause { id: 1, heard: "seven oaks", replacement: "Sevenoaks" }

fn recorded(heard: Str, corrected: Str) -> Recording {
  Program { name: "News", transcript: "0 {heard}", corrected }.recording(kent.abbreviations)
}

fn first_mistake(recording: Recording, clauses: [Clause]) -> Finding {
  Review(recording, clauses, 900).findings.first_where(it => it.verdict is not :right | :fixed)
    else panic("it has a mistake")
}

test "a trial counts the draft's own uses, and what all the clauses do in every program" {
  draft = Clause { heard: "made stone", replacement: "Maidstone" }
  tried = Trial(
    draft,
    kent.clauses,
    kent.programs.map(it => it.recording(kent.abbreviations)),
    kent.limit,
  )
  expect tried.uses == 5 and tried.total == Tally { fixed: 16, broken: 2, left: 4 }
  expect tried.sightings.map(it => "{it.program} {it.finding.verdict.name}")
    == ["1 broken", "0 fixed", "0 fixed", "1 fixed", "2 fixed"]
}

test "a suggested clause fixes its miss, and doesn't double the punctuation" {
  recording = recorded("in “Seven oaks,” today", "in “Sevenoaks,” today")
  suggested =
    suggested_clause(first_mistake(recording, []), recording) else panic("it can be fixed")
  expect suggested == Clause { heard: "seven oaks", replacement: "Sevenoaks" }
  expect Trial(suggested, [], [recording], 900).total == Tally { fixed: 1 }
}

test "no clause is suggested for words that were never heard, or for more than six" {
  (heard, corrected, is_suggested) = each(
    ("good all", "good evening all", false),
    ("a b c d e f", "x", true),
    ("a b c d e f g", "x", false),
    ("x", "a b c d e f g", false),
  )

  recording = recorded(heard, corrected)
  suggested = suggested_clause(first_mistake(recording, []), recording)
  expect (suggested is not none) == is_suggested
}

test "each exception that's offered keeps the clause away from the new mistake" {
  recording = recorded("wind Felled seven oaks, down here", "wind Felled seven oaks, down here")
  offered = exceptions(first_mistake(recording, [town]), recording)
  expect offered == [(Condition.never_after, "felled"), (Condition.never_before, "down")]
  for (condition, word) in offered {
    var draft = copy town
    draft.phrases(condition).push(word)
    expect Trial(draft, [town], [recording], 900).uses == 0
  }
}

test "no exception is offered for a side that has no word" {
  recording = recorded(each("seven oaks", "— seven oaks …"), "seven oaks")
  expect exceptions(first_mistake(recording, [town]), recording).is_empty()
}

test "no exception is offered from another sentence" {
  (heard, expected) = each(
    ("It rained. Seven oaks came", "came"),
    ("in seven oaks! It rained", "in"),
    ("so\n1 - seven oaks\n2 - so", ""),
    ("Dr. seven oaks... so", "dr so"),
  )

  recording = recorded(heard, heard.replace("\n1", "").replace("\n2", ""))
  expect exceptions(first_mistake(recording, [town]), recording).map(it => it.1).join(" ")
    == expected
}

test "a wrong capital offers the exceptions that keep away the removal which left it" {
  filler = Clause { id: 1, heard: "um" }
  recording = recorded("Um, eggs are up", "eggs are up")
  expect exceptions(first_mistake(recording, [filler]), recording)
    == [(Condition.never_before, "eggs")]
  expect Trial(filler, [], [recording], 900).sightings[0].finding.shown == "Eggs"
}

test "punctuation that stands alone doesn't get a clause past its exception" {
  (heard, condition) = each(
    ("seven oaks — fell", Condition.never_before),
    ("fell : « seven oaks »", Condition.never_after),
  )

  var draft = copy town
  draft.phrases(condition).push("fell")
  expect Trial(draft, [], [recorded(heard, heard)], 3000).total == Tally {}
}

test "a suggested clause fixes a miss that has a dash in it" {
  recording = recorded("in seven — oaks today", "in Sevenoaks today")
  suggested =
    suggested_clause(first_mistake(recording, []), recording) else panic("it can be fixed")
  expect Trial(suggested, [], [recording], 900).total == Tally { fixed: 1 }
}

test "a suggested clause leaves just the apostrophes that the copy has" {
  (heard_start, copy_start) = each(("", ""), ("’", ""), ("“'", "“"), ("‘", "‘"), ("'(", "'("))
  (heard_end, copy_end) = each(("", ""), ("'", ""), ("’,", ","), ("'", "'"), (".’", ".’"))
  corrected = "in {copy_start}Sevenoaks{copy_end} today"
  recording = recorded("in {heard_start}seven oaks{heard_end} today", corrected)
  suggested =
    suggested_clause(first_mistake(recording, []), recording) else panic("it can be fixed")
  expect Review(recording, [suggested], 900).captions.shown.map(it => it.text).join(" ")
    == corrected
}

test "a suggested clause names an abbreviation's stop just where the copy has none" {
  (heard, corrected, typed) = each(
    ("ask (Dr.) Jones", "ask (Doctor) Jones", "dr."),
    ("the U.S. said", "the US said", "u.s."),
    ("ask Mr. Jones", "ask Dr. Jones", "mr"),
    ("on High St.", "on High Street.", "st"),
  )

  recording = recorded(heard, corrected)
  suggested =
    suggested_clause(first_mistake(recording, []), recording) else panic("it can be fixed")
  expect suggested.heard == typed
  expect Review(recording, [suggested], 900).captions.shown.map(it => it.text).join(" ")
    == corrected
}

test "a suggested clause doesn't name a stop that ends a sentence" {
  recording = recorded("ask Prof. Jones", "ask Professor Jones")
  expect suggested_clause(first_mistake(recording, []), recording)?.heard == "prof"
}

table Dash    | text: Str {
  hyphen      | "-"
  hyphens     | "---"
  spaced      | "- -"
  with_comma  | "-,"
  with_quote  | "“-"
  bracketed   | "(-)"
  true_hyphen | "\u{2010}"
  unbreakable | "\u{2011}"
  figure      | "\u{2012}"
  short       | "–"
  long        | "—"
  bar         | "\u{2015}"
  minus       | "\u{2212}"
  double      | "\u{2e3a}"
  wide        | "\u{ff0d}"
}

// What can be between two words of a transcript.
table Break | text: Str {
  space     | " "
  unbroken  | "\u{a0}"
  line      | "\n"
  cue       | "\n\n0 --> 1\n"
}

test "no dash that stands alone gets a clause past an exception, or keeps it from a match" (
  dashes: List<(Dash, Break)>,
  first: Break,
  is_in_exception: Bool,
) {
  gap = first.text + dashes.map(((dash, after)) => "{dash.text}{after.text}").join("")
  (condition, said) = each(
    (Condition.never_before, "seven oaks all fell"),
    (Condition.never_after, "all fell seven oaks"),
  )

  heard = transcript.read("0 --> 1\n{said.replace(" ", gap)}")
  recording = Recording("News", heard, "", true)
  expect Trial(town, [], [recording], 3000).uses == 1

  var draft = copy town
  typed = if is_in_exception { dashes.map(it => it.0.text).join(" ") } else { "" }
  draft.phrases(condition).push("{typed} all {typed} fell {typed}")
  expect Trial(draft, [], [recording], 3000).uses == 0
  draft.phrases(condition) = ["all fell"]
  expect Trial(draft, [], [recording], 3000).uses == 0
}

table Joint   | text: Str {
  space       | " "
  spaced      | " - "
  short       | "–"
  long        | "—"
  hyphens     | "--"
  doubled     | "——"
  bar         | "\u{2015}"
  leading_bar | " \u{2015}"
  among_marks | ",—“"
}

test "an exception holds however dashes join its words to each other and to the next" (
  inner: Joint,
  outer: Joint,
  typed: Joint,
) {
  for (condition, heard) in [
    (Condition.never_before, "seven oaks all{inner.text}fell{outer.text}down"),
    (Condition.never_after, "down{outer.text}all{inner.text}fell seven oaks"),
  ] {
    for (exception, uses) in [("all{typed.text}fell", 0), ("all{typed.text}felled", 1)] {
      var draft = copy town
      draft.phrases(condition).push(exception)
      expect Trial(draft, [], [recorded(heard, heard)], 3000).uses == uses
    }
  }
}

test "an exception is waited for after a dash has joined its first words" {
  draft = Clause { ..town, never_before: ["all fell down"] }
  (last, uses) = each(("down", 0), ("over", 1))
  expect Trial(draft, [], [recorded("seven oaks all—fell {last}", "")], 3000).uses == uses
}

test "a hyphen that touches a word makes it a different one to an exception" {
  draft = Clause { ..town, never_before: ["fell"] }
  heard = "seven oaks {each("fell-walking", "-fell", "fell-")}"
  expect Trial(draft, [], [recorded(heard, heard)], 3000).uses == 1
}

// Marks that can open a figure, and leave it the same figure.
table Lead | text: Str {
  bracket  | "("
  quote    | "“"
  dots     | "..."
  ellipsis | "…"
  dash     | "—"
}

table Figure | text: Str {
  whole      | "5"
  fraction   | ".5"
  small      | ".05"
  mixed      | "0.5"
  negative   | "-.5"
  arabic     | "٥"
  arabic_bit | ".٥"
}

// An ellipsis would run into a figure's point, so there it's written apart.
fn led(marks: [Lead], figure: Figure) -> Text {
  lead = marks.map(it => it.text).join("")
  gap = if lead.ends_with(".") and figure.text.starts_with(".") { " " } else { "" }
  "{lead}{gap}{figure.text}"
}

test "whatever marks are around two figures, they count as the same only if they are" (
  said: Figure,
  meant: Figure,
  heard_lead: List<Lead>,
  copy_lead: List<Lead>,
) {
  (heard, corrected) = ("{led(heard_lead, said)}, up", "{led(copy_lead, meant)} up.")
  recording = recorded(heard, corrected)
  is_same = said == meant
  expect Review(recording, [], 900).tally.left == (if is_same { 0 } else { 1 })
  expect Trial(Clause { heard: meant.text }, [], [recording], 900).uses
    == (if is_same { 1 } else { 0 })

  // An exception tells them apart too, where a dash has joined them to another word.
  excepted = Clause { ..town, never_after: [meant.text], never_before: [meant.text] }
  for joined in ["up—{said.text} seven oaks", "seven oaks {said.text}—up"] {
    expect Trial(excepted, [], [recorded(joined, "")], 3000).uses == (if is_same { 0 } else { 1 })
  }

  // The clause that's offered shows the copy's figure.
  if is_same { return }
  suggested =
    suggested_clause(first_mistake(recording, []), recording) else panic("it can be fixed")
  report = Review(recording, [suggested], 900)
  expect report.tally == Tally { fixed: 1 }
  expect report.captions.shown[0].text.replace(" ", "")
    == "{heard_lead.map(it => it.text).join("")}{meant.text},"
}

// The punctuation beyond ASCII that Unicode 14 names as a full stop, danda, comma, colon,
// semicolon, question or exclamation mark, interrobang, bracket, parenthesis or quotation mark. The
// code goes by properties, and not by names.
const named_marks = """
  a1 ab bb bf 37e 55c-55e 589 60c 61b 61f 6d4 701-709 7f8-7f9 964-965 1362-1367 166e 1802-1804
  1808-1809 1944-1945 2018-201f 2039-203a 203c-203d 2045-2049 204f 205d 207d-207e 208d-208e
  2329-232a 2768-2775 27e6-27ef 2983-2998 29fc-29fd 2cf9-2cfb 2cfe 2e02-2e05 2e09-2e0a 2e0c-2e0d
  2e18 2e1c-2e1d 2e22-2e29 2e2e 2e32 2e34-2e35 2e3c 2e41-2e42 2e49 2e4c 2e53-2e5c 3001-3002
  3008-3011 3014-301b 301d-301f a4fe-a4ff a60d-a60f a6f3-a6f7 a8ce-a8cf aa5d-aa5f fd3e-fd3f
  fe10-fe17 fe35-fe44 fe47-fe48 fe50-fe52 fe54-fe57 fe59-fe5e ff01-ff02 ff08-ff09 ff0c ff0e
  ff1a-ff1b ff1f ff3b ff3d ff5b ff5d ff5f-ff64 10a56-10a57 11047-11048 110c0-110c1 11141-11143
  111c5-111c6 11238-11239 1144b-1144d 1145a 115c2-115c3 11641-11642 11944 11c41-11c42
  12471-12474 16a6e-16a6f 16af5 16e97-16e98 16e9a 1bc9f 1da87-1da8b 1e95e-1e95f
  """

fn every_mark() -> List<Text> {
  var marks = ". , : ; ? ! ( ) [ ] \{ \} ' \" -- --- ‐‐ －－".words().list().map(it => "{it}")
  for range in named_marks.words() {
    (first, last) = range.cut('-')
    [from, to] =
      [first, last else first].filter_map(it => it.parse_digits(16)) else panic("it's hex")
    for code in from..=to {
      marks.push("{Char.of(u32(code)) else panic("it's a character")}")
    }
  }

  marks
}

// Sentences aren't followed, so that the marks which end one are tried too.
fn expect_marks_ignored(opening: Str, closing: Str) {
  marked = "all seven oaks fell".words().list().map(word => "{opening}{word}{closing}").join(" ")
  program = Program { transcript: "0 {marked}", follows_sentences: false }
  recording = Program { ..program, corrected: "all Sevenoaks fell" }.recording([])
  report = Review(recording, [town], 3000)
  expect report.tally == Tally { fixed: 1 }
  expect report.captions.shown[1].text == "{opening}Sevenoaks{closing}"
  for draft in [
    Clause { ..town, never_after: ["all"] },
    Clause { ..town, never_before: ["fell"] },
  ] {
    expect Trial(draft, [], [recording], 3000).uses == 0
  }

  expect Review(recorded("all seven oaks fell", marked), [], 0).tally == Tally {}
}

test "no mark of any script stops a match, defeats an exception or counts as a mistake" {
  for mark in every_mark() { expect_marks_ignored(mark, mark) }
}

test "nor do several together" (opening: List<u16>, closing: List<u16>) {
  marks = every_mark()
  [before, after] = [opening, closing].map(
    drawn => drawn.map(it => marks[it % marks.size]).join("")
  ) else panic("there are two")
  expect_marks_ignored(before, after)
}

table Scrap | text: Str {
  um        | "um"
  capital   | "Um"
  seven     | "seven"
  oaks      | "oaks"
  fell      | "fell"
  doctor    | "Dr"
  five      | "5"
  space     | " "
  line      | "\n0 "
  stop      | "."
  comma     | ","
  bracket   | "("
}

// Each dash touches the word after it, or the word before.
test "hyphens that touch a word do just what a long dash does" (
  scraps: List<(Scrap, Bool?)>,
  copy_scraps: List<(Scrap, Bool?)>,
) {
  clauses = [
    Clause { ..town, never_before: ["fell"], never_after: ["um"] },
    Clause { id: 2, heard: "um" },
  ]
  outcomes = ["—", "--", "---"].map(dash => {
    [heard, corrected] = [scraps, copy_scraps].map(
      drawn => drawn
        .map(((scrap, leads)) => match leads {
          some(true) => " {dash}{scrap.name} "
          some(false) => "{scrap.name}{dash}"
          none => "{scrap.text}"
        })
        .join("")
    ) else panic("there are two")

    report = Review(recorded(heard, corrected.replace("\n0", "")), clauses, 900)
    shown = report.captions.shown.map(it => ("{it.text}{it.ending()}".replace(dash, "—"), it.at))
    (shown, report.tally)
  })

  for outcome in outcomes { expect outcome == outcomes[0] }
}
