import ./captioner
import ./clause { Clause }
import ./helpers { timed, typed_out }
import ./sentences
import ./transcript

test "a replacement keeps the punctuation around the words it replaces" {
  expect punctuated("Sevenoaks", "(seven", "oaks),") == "(Sevenoaks),"
  expect punctuated("High St.", "high", "street.") == "High St."
  expect punctuated("’Tis", "’tis", "’tis") == "’Tis"
  expect punctuated("", "um,", "um,") == ""
}

test "a replacement's own full stop isn't doubled inside a quotation" {
  expect punctuated("High St.", "“high", "street.”") == "“High St.”"
}

test "the marks that a replacement already has are shown once, and the others go outside it" {
  (opening, closing) = (["(", "“", "¿"], ["?", "”", ")"])
  (before, after) = (each(0..=3), each(0..=3))
  typed = "{opening[3 - before..].join("")}Qué tal{closing[..after].join("")}"
  expect punctuated(typed, "(“¿que", "tall?”)") == "(“¿Qué tal?”)"
}

test "the dots before a replaced word neither give its replacement a point nor take one" {
  expect punctuated(".5", "...point", "five") == "... .5"
  expect punctuated("5", ".five", ".five") == ". 5"
  expect punctuated("5", "...five", "...five") == "...5"
  expect punctuated("half", "(.5)", "(.5)") == "(half)"
}

test "hyphens around a replaced word don't take its replacement's own" {
  expect punctuated("-5", "--minus", "five") == "-- -5"
  expect punctuated("pre-", "pre", "pre--") == "pre- --"
}

table Mark     | text: Str | is_apostrophe: Bool {
  straight     | "'"       | true
  curled_right | "’"       | true
  curled_left  | "‘"       | true
  quote        | "\""      | false
  comma        | ","       | false
}

fn written(marks: [Mark]) -> Text { marks.map(it => it.text).join("") }

// One edge of a clause and of the words that it meets. The marks are listed from the word outward.
data Edge { typed: List<Mark>, heard: List<Mark> }

fn Edge.kept(self) -> List<Mark> {
  is_named = @typed.last() is some(outermost) and outermost.is_apostrophe
  if is_named and @heard.first() is some(touching) and touching.is_apostrophe {
    @heard[1..]
  } else {
    @heard
  }
}

fn around(start: [Mark], text: Str, end: [Mark]) -> Text {
  "{written(start.reversed())}{text}{written(end)}"
}

fn shown_for(start: Edge, end: Edge, replacement: Str) -> List<Text> {
  typed = Clause { heard: around(start.typed, "seven oaks", end.typed), replacement }
  heard = timed("{around(start.heard, "seven@0 oaks", end.heard)}@0")
  captioner.replay(clause.patterns_for([typed], "News"), 0, heard).shown.map(it => it.text)
}

test "a replacement keeps every mark around its words but an apostrophe that its clause names" (
  start: Edge,
  end: Edge,
) {
  expect shown_for(start, end, "Sevenoaks") == [around(start.kept(), "Sevenoaks", end.kept())]
  expect shown_for(start, end, "") == [""]
}

test "a replacement's own apostrophe stands for the named one, and for no mark beyond it" (
  before: List<Mark>,
  after: List<Mark>,
) {
  apostrophe = each(Mark.straight, Mark.curled_right)
  start = Edge { typed: [:straight], heard: [apostrophe] + before }
  end = Edge { typed: [:straight], heard: [apostrophe] + after }
  expect shown_for(start, end, "'n'") == [around(before, "'n'", after)]
}

test "a stop is replaced only if it's an abbreviation's, and its clause names it" {
  (typed, replacement, heard, expected) = each(
    ("dr.", "doctor", "(dr.),", "(doctor),"),
    ("dr.", "doctor", "dr.).", "doctor)."),
    ("dr.", "doctor", "dr", "doctor"),
    ("dr.", "doctor", "dr...", "doctor..."),
    ("dr.", "Dr.", "dr.", "Dr."),
    ("dr", "doctor", "dr.", "doctor."),
    ("dr...", "doctor", "dr.", "doctor."),
    ("at 9 a.m.", "at nine", "at 9 a.m.?", "at nine?"),
    ("prof.", "professor", "prof.", "professor."),
  )

  patterns = clause.patterns_for([Clause { heard: typed, replacement }], "News")
  spoken = sentences.marked(transcript.read("0 {heard}"), ["Dr"], each(true, false))
  expect typed_out(captioner.replay(patterns, 900, spoken).shown) == expected
}
