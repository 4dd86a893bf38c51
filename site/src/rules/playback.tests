import ./clause { Clause }
import ./project { Program }
import ./sample { kent }

test "at every moment, a heard word is either on its way to the screen or held within the limit" {
  limit = each(0, 300, 900, 3000)
  captions =
    Review(kent.programs[each(0..3)].recording(kent.abbreviations), kent.clauses, limit).captions
  for now in 0..span(captions.heard).1 by 50 {
    released = captions.shown.filter(it => it.at <= now).sum(it => it.to - it.from)
    hold = hold_at(captions, now)
    expect released + (hold?.words.size else 0) == captions.heard.count(it => it.at <= now)
    expect (hold?.waited else 0) <= limit
  }
}

test "a transcript that's timed by the clock on the wall starts at its first word" {
  expect span([Word { text: "Good", at: 64_800_000 }]) == (64_799_500, 64_800_500)
}

fn review_of(
  lines: Str,
  clauses: [Clause] = [],
  limit: Millis = 900,
  corrected: Str = "",
) -> Review {
  Review(Program { name: "News", transcript: lines, corrected }.recording([]), clauses, limit)
}

fn screen(layout: Layout, now: Millis) -> List<Text> {
  layout.lines_at(now).map(
    line => line
      .map(word => if word.is_gained { word.text } else { " {word.text}" })
      .join("")
      .trim()
  )
}

test "a line holds 32 columns, and no more" {
  (first, second) = ("a".repeat(15), "b".repeat(16))
  expect screen(lay_out(review_of("0 {first} {second} c")), 999) == ["{first} {second}", "c"]
  expect screen(lay_out(review_of("0 {first} {second}b c")), 999) == [first, "{second}b c"]

  wide = "字".repeat(15)
  expect screen(lay_out(review_of("0 a {wide} b")), 999) == ["a {wide}", "b"]
}

test "a word that's too long for a line has one to itself" {
  long = "a".repeat(40)
  layout = lay_out(review_of("1 {long}\n2 b\n3 {long}"))
  expect screen(layout, 999).is_empty()
  expect screen(layout, 1000) == [long]
  expect screen(layout, 2000) == [long, "b"]
  expect screen(layout, 3000) == ["b", long]
}

test "a replacement's words wrap one by one, and a removal leaves no gap" {
  clauses = [
    Clause { id: 1, heard: "ton bridge wells", replacement: "Tunbridge Wells" },
    Clause { id: 2, heard: "um", replacement: "" },
  ]

  heard = "0 um the road, um, east to ton bridge wells is shut"
  layout =
    lay_out(review_of(heard, clauses, corrected: "the road east to Tunbridge Wells is closed"))
  expect screen(layout, 0).is_empty()
  expect screen(layout, 2799) == ["the road, east to"]
  expect screen(layout, 2800) == ["the road, east to Tunbridge", "Wells"]
  expect layout.placed[3..].map(word => "{word.verdict.name} {word.is_replacement}")
    == ["right false", "fixed true", "fixed true", "right false", "missed false"]
}

test "the hold bar names the clause that's waited for, and not the one that's complete" {
  clauses = [
    Clause { id: 7, heard: "ton bridge", replacement: "Tonbridge" },
    Clause { id: 8, heard: "ton bridge wells", replacement: "Tunbridge Wells" },
  ]

  expect hold_at(review_of("0 ton bridge is", clauses).captions, 400)
    == Hold { words: ["ton", "bridge"], waited: 400, clause_id: 8 }
}

test "the hold bar's clause isn't ruled out by the sentence before" {
  clauses = [
    Clause { id: 7, heard: "ton bridge", replacement: "Tonbridge", never_after: ["forty"] },
  ]
  expect hold_at(review_of("0 forty. Ton bridge", clauses).captions, 400)
    == Hold { words: ["Ton"], waited: 50, clause_id: 7 }
}

test "the hold bar names the clause that could take a held word's comma" {
  clauses = [
    Clause { id: 7, heard: "um bongo", replacement: "Um Bongo" },
    Clause { id: 8, heard: "um", takes_comma: true },
  ]

  captions = review_of("0 tea, um milk", clauses).captions
  expect hold_at(captions, 100) == Hold { words: ["tea,"], waited: 100, clause_id: 8 }
  expect hold_at(captions, 400) == Hold { words: ["tea,", "um"], waited: 400, clause_id: 8 }
  expect hold_at(captions, 700) is none
}

// Some words, which are far apart in length so that lines fill unevenly.
table Spoken | text: Str {
  a          | "a"
  um         | "um"
  last_um    | "um?!"
  closing_um | "um)"
  opening_um | "(um"
  bridge     | "bridge"
  paused     | "bridge,"
  longer     | "meteorological"
  too_long   | "floccinaucinihilipilificationalism"
}

type Gap = Int where 0 <= it <= 3

const habits = [
  Clause { id: 1, heard: "um", replacement: "", never_before: ["um um"] },
  Clause { id: 2, heard: "a bridge", replacement: "the old toll bridge over the Medway" },
  Clause { id: 3, heard: "a bridge a", replacement: "ABA", only_before: ["a", "bridge um"] },
  Clause { id: 4, heard: "um a", takes_comma: true, never_before: ["um"] },
]

fn review_of_speech(speech: [(Spoken, Gap)], limit: Gap) -> Review {
  var lines = "", now = 0
  for (word, gap) in speech {
    now += gap
    lines.add("{now / 1000}.{(now % 1000).zero_pad(3)} {word.text}\n")
  }

  review_of(lines, habits, limit)
}

// The model knows nothing of later words. It types each one as it's released, and rolls up.
test "the screen is what a teleprinter would show" (speech: List<(Spoken, Gap)>, limit: Gap) {
  review = review_of_speech(speech, limit)
  layout = lay_out(review)
  var typed = List<Text>()
  for now in 0..=speech.sum(it => it.1) {
    for release in review.captions.shown.filter(it => it.at == now) {
      if not release.gained_text().is_empty() { typed[typed.size - 1].add(release.gained_text()) }
      for word in release.text.words() {
        if typed.last() is some(line) and line.size + 1 + word.size <= 32 {
          typed[typed.size - 1].add(" {word}")
        } else {
          typed.push(word)
        }
      }
    }

    expect screen(layout, now) == typed[max(typed.size - 2, 0)..]
  }
}

test "the hold bar has just the words that are heard and not yet shown" (
  speech: List<(Spoken, Gap)>,
  limit: Gap,
) {
  captions = review_of_speech(speech, limit).captions
  for now in 0..=speech.sum(it => it.1) {
    waiting = captions.shown
      .filter(release => release.at > now)
      .flat_map(release => captions.heard[release.from..release.to].filter(it => it.at <= now))
    hold = hold_at(captions, now)
    expect (hold?.words else []) == waiting.map(word => word.text)
    expect hold?.waited == waiting.first().map(word => now - word.at)
  }
}
