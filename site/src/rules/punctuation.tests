// Punctuation stops no match, defeats no exception and counts as no mistake.
import ./clause { Clause }
import ./helpers { recorded, town }
import ./project { Program }
import ./review { Review, Tally }
import ./trial { Trial }

// The punctuation beyond ASCII that Unicode 14 names as a full stop, danda, comma, colon,
// semicolon, question or exclamation mark, interrobang, bracket, parenthesis or quotation mark. The
// code goes by properties, and not by names.
const named_marks = """
  a1 ab bb bf 37e 55c-55e 589 60c 61b 61f 6d4 701-709 7f8-7f9 964-965 1362-1367 166e 1802-1804
  1808-1809 1944-1945 2018-201f 2039-203a 203c-203d 2045-2049 204f 205d 207d-207e 208d-208e
  2329-232a 2768-2775 27e6-27ef 2983-2998 29fc-29fd 2cf9-2cfb 2cfe 2e02-2e05 2e09-2e0a 2e0c-2e0d
  2e18 2e1c-2e1d 2e22-2e29 2e2e 2e32 2e34-2e35 2e3c 2e41-2e42 2e49 2e4c 2e53-2e5c 3001-3002
  3008-3011 3014-301b 301d-301f a4fe-a4ff a60d-a60f a6f3-a6f7 a8ce-a8cf aa5d-aa5f fd3e-fd3f
  fe10-fe17 fe35-fe44 fe47-fe48 fe50-fe52 fe54-fe57 fe59-fe5e ff01-ff02 ff08-ff09 ff0c ff0e
  ff1a-ff1b ff1f ff3b ff3d ff5b ff5d ff5f-ff64 10a56-10a57 11047-11048 110c0-110c1 11141-11143
  111c5-111c6 11238-11239 1144b-1144d 1145a 115c2-115c3 11641-11642 11944 11c41-11c42
  12471-12474 16a6e-16a6f 16af5 16e97-16e98 16e9a 1bc9f 1da87-1da8b 1e95e-1e95f
  """

fn every_mark() -> List<Text> {
  var marks = ". , : ; ? ! ( ) [ ] \{ \} ' \" -- --- ‐‐ －－".words().list().map(it => "{it}")
  for range in named_marks.words() {
    (first, last) = range.cut('-')
    [from, to] =
      [first, last else first].filter_map(it => it.parse_digits(16)) else panic("it's hex")
    for code in from..=to {
      marks.push("{Char.of(u32(code)) else panic("it's a character")}")
    }
  }

  marks
}

// Sentences aren't followed, so that the marks which end one are tried too.
fn expect_marks_ignored(opening: Str, closing: Str) {
  marked = "all seven oaks fell".words().list().map(word => "{opening}{word}{closing}").join(" ")
  program = Program { transcript: "0 {marked}", follows_sentences: false }
  recording = Program { ..program, corrected: "all Sevenoaks fell" }.recording([])
  report = Review(recording, [town], 3000)
  expect report.tally == Tally { fixed: 1 }
  expect report.captions.shown[1].text == "{opening}Sevenoaks{closing}"
  for draft in [
    Clause { ..town, never_after: ["all"] },
    Clause { ..town, never_before: ["fell"] },
  ] {
    expect Trial(draft, [], [recording], 3000).uses == 0
  }

  expect Review(recorded("0 all seven oaks fell", marked), [], 0).tally == Tally {}
}

test "no mark of any script stops a match, defeats an exception or counts as a mistake" {
  for mark in every_mark() { expect_marks_ignored(mark, mark) }
}

test "nor do several together" (opening: List<u16>, closing: List<u16>) {
  marks = every_mark()
  [before, after] = [opening, closing].map(
    drawn => drawn.map(it => marks[it % marks.size]).join("")
  ) else panic("there are two")
  expect_marks_ignored(before, after)
}

table Scrap | text: Str {
  um        | "um"
  capital   | "Um"
  seven     | "seven"
  oaks      | "oaks"
  fell      | "fell"
  doctor    | "Dr"
  five      | "5"
  space     | " "
  line      | "\n0 "
  stop      | "."
  comma     | ","
  bracket   | "("
}

// Each dash touches the word after it, or the word before.
test "hyphens that touch a word do just what a long dash does" (
  scraps: List<(Scrap, Bool?)>,
  copy_scraps: List<(Scrap, Bool?)>,
) {
  clauses = [
    Clause { ..town, never_before: ["fell"], never_after: ["um"] },
    Clause { id: 2, heard: "um" },
  ]
  outcomes = ["—", "--", "---"].map(dash => {
    [heard, corrected] = [scraps, copy_scraps].map(
      drawn => drawn
        .map(((scrap, leads)) => match leads {
          some(true) => " {dash}{scrap.name} "
          some(false) => "{scrap.name}{dash}"
          none => "{scrap.text}"
        })
        .join("")
    ) else panic("there are two")

    report = Review(recorded("0 {heard}", corrected.replace("\n0", "")), clauses, 900)
    shown =
      report.captions.shown.map(it => ("{it.text}{it.gained_text()}".replace(dash, "—"), it.at))
    (shown, report.tally)
  })

  for outcome in outcomes { expect outcome == outcomes[0] }
}
