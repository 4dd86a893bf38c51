// Lays out the timeline, on which a thread runs from each word's arrival to its release.
import unicode
import ./comparison { Verdict }
import ./playback
import ./release { Release }
import ./review { Review }
import ./sentences
import ./words { Millis }

const millis_per_pixel = 5
const character_width = 7
const row_count = 3

// Labels that would overlap go in different rows, where 0 is nearest to the threads.
pub data Label { text: Text, at: Millis, row: Int }

// One release, and the heard words that lead to it.
pub data Bundle {
  key id: Size,
  heard: List<Label>,
  shown: Label,
  verdict: Verdict,
  ends_sentence: Bool,
}

pub fn x_of(time: Int) -> Int { time / millis_per_pixel }

pub fn bundles(review: Review) -> List<Bundle> {
  verdicts = playback.verdicts(review)
  var found = List<Bundle>(), above = Lane {}, below = Lane {}
  for id, release in review.captions.shown {
    var heard = List<Label>()
    for word in review.captions.heard[release.from..release.to] {
      heard.push(above.place(word.text, word.at))
    }

    shown = below.place(label_of(release), release.at)
    ends_sentence = sentences.is_break(review.captions.heard, release.to)
    found.push(Bundle { id, heard, shown, verdict: verdicts[release.from], ends_sentence })
  }

  found
}

fn label_of(release: Release) -> Text {
  if not release.text.is_empty() { return release.text }
  if release.gained_text().is_empty() { "(nothing)" } else { "(only “{release.gained_text()}”)" }
}

// Where the last label in each row ends.
type Lane { ends: [Int; row_count] = [0; row_count] }

// Uses the first row that has room, or else the one that comes nearest to it.
fn Lane.place(edit self, text: Str, at: Millis) -> Label {
  var row = 0
  for other in 1..row_count {
    if @ends[row] > x_of(at) and @ends[other] < @ends[row] { row = other }
  }

  @ends[row] = x_of(at) + (unicode.display_width(text) + 1) * character_width
  Label { text, at, row }
}
