// Short ways to write the values that the tests of the rules need, and a model that they share.
import random
import ./captioner
import ./clause { Clause }
import ./matching { Neighbors, Pattern }
import ./project { Program }
import ./release { Release }
import ./review { Finding, Recording, Review }
import ./sample { kent }
import ./trial
import ./words

pub const town = Clause { id: 1, heard: "seven oaks", replacement: "Sevenoaks" }

pub const filler = Clause { id: 2, heard: "um" }

pub fn pattern(
  heard: Str,
  replacement: Str,
  id: Int = 1,
  only_after: [Str] = [],
  never_after: [Str] = [],
  only_before: [Str] = [],
  never_before: [Str] = [],
  takes_comma: Bool = false,
) -> Pattern {
  Pattern {
    clause_id: id,
    heard: words.phrase(heard),
    replacement,
    takes_comma,
    preceding: neighbors(only_after, never_after),
    following: neighbors(only_before, never_before),
  }
}

fn neighbors(required: [Str], forbidden: [Str]) -> Neighbors {
  Neighbors { required: required.map(words.phrase), forbidden: forbidden.map(words.phrase) }
}

// Reads words with their times in milliseconds, as in "seven@0 oaks@300".
pub fn timed(text: Str) -> List<words.Word> {
  text.words().list().map(word => {
    (spoken, at) = word.cut('@')
    words.Word { text: spoken, at: at?.to_int() else panic("a word needs a time") }
  })
}

// Each release and its time, in the same form.
pub fn captions(patterns: [Pattern], limit: words.Millis, transcript: Str) -> Text {
  captioner.replay(patterns, limit, timed(transcript)).shown
    .map(it => "{it.text}@{it.at}")
    .join(" ")
}

// The captions, as one line.
pub fn typed_out(shown: [Release]) -> Text {
  shown.map(it => if it.text.is_empty() { it.gained_text() } else { " {it.text}" }).join("").trim()
}

// A program as the page would read it, with the usual abbreviations.
pub fn recorded(lines: Str, corrected: Str, counts_capitals: Bool = true) -> Recording {
  program = Program { name: "News", transcript: lines, corrected, counts_capitals }
  program.recording(kent.abbreviations)
}

pub fn first_mistake(recording: Recording, clauses: [Clause]) -> Finding {
  Review(recording, clauses, 900).findings.first_where(it => it.verdict is not :right | :fixed)
    else panic("it has a mistake")
}

// The clause that Write clause offers for a program's first miss.
pub fn suggestion(recording: Recording) -> Clause {
  trial.suggested_clause(first_mistake(recording, []), recording) else panic("it can be fixed")
}

// A slow model. Cell `[i][j]` is the fewest changes between the first `i` words and the first `j`.
pub fn plain_table(captions: [Text], corrected: [Text]) -> List<List<Int>> {
  var cells: List<List<Int>> =
    List.filled_by(captions.size + 1, i => List.filled_by(corrected.size + 1, j => i + j))
  for i, word in captions {
    for j, wanted in corrected {
      paired = cells[i][j] + (if word == wanted { 0 } else { 1 })
      cells[i + 1][j + 1] = min(paired, min(cells[i][j + 1], cells[i + 1][j]) + 1)
    }
  }

  cells
}

pub fn plain_errors(captions: [Text], corrected: [Text]) -> Int {
  plain_table(captions, corrected)[captions.size][corrected.size]
}

// Captions and a copy of some hundreds of words, which differ by single words and whole passages.
pub fn long_texts(seed: u32) -> (List<Text>, List<Text>) {
  var rng = random.new(seed), captions = List<Text>(), corrected = List<Text>()
  (vocabulary, rarity) = (2 + rng.below(60), 3 + rng.below(30))
  for _ in 0..1 + rng.below(6) {
    passage = rng.below(5)
    for _ in 0..rng.below(200) {
      (word, slip) = ("w{rng.below(vocabulary)}", rng.below(rarity))
      if passage != 0 and slip != 0 { corrected.push(word) }
      if passage != 1 and slip != 1 {
        captions.push(if slip == 2 { "w{rng.below(vocabulary)}" } else { word })
      }
    }
  }

  (captions, corrected)
}
