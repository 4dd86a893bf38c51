// What a viewer sees, and what's being held back, at one moment of a replay.
import unicode
import ./captioner { Captioner }
import ./comparison { Verdict }
import ./matching
import ./review { Review }
import ./words { Millis, Word }

// Broadcast captions roll up in two lines of 32 characters.
const line_width = 32
const line_count = 2

// The replay has this much quiet at each end.
const margin = 500

// The times at which a replay starts and ends.
pub fn span(heard: [Word]) -> (Millis, Millis) {
  first = heard.first() else return (0, 0)
  (max(first.at - margin, 0), heard[heard.size - 1].at + margin)
}

// The verdict on each heard word. Without a corrected copy, they're all taken to be right.
pub fn verdicts(review: Review) -> List<Verdict> {
  var found = List.filled(review.captions.heard.size, Verdict.right)
  for finding in review.findings { found[finding.from..finding.to].fill(finding.verdict) }

  found
}

pub data ScreenWord {
  key id: Size,
  text: Text,
  at: Millis,
  line: Int,
  verdict: Verdict,
  is_replacement: Bool,
}

// Gives each word a line by the words before it, so that none moves when another is added.
pub fn lay_out(review: Review) -> List<ScreenWord> {
  given = verdicts(review)
  var placed = List<ScreenWord>(), line = 0, column = 0
  for release in review.captions.shown {
    for text in unicode.words(release.text) {
      width = unicode.display_width(text)
      if column > 0 and column + width > line_width { (line, column) = (line + 1, 0) }
      column += width + 1
      placed.push(ScreenWord {
        id: placed.size,
        text,
        at: release.at,
        line,
        verdict: given[release.from],
        is_replacement: release.contest.winner is not none,
      })
    }
  }

  placed
}

pub fn lines_at(placed: [ScreenWord], now: Millis) -> List<List<ScreenWord>> {
  shown = placed[..placed.partition_point(word => word.at <= now)]
  last = shown.last() else return []
  var lines = List<List<ScreenWord>>()
  for line in max(last.line + 1 - line_count, 0)..=last.line {
    start = shown.partition_point(word => word.line < line)
    lines.push(shown[start..].filter(word => word.line == line))
  }

  lines
}

// Words that have been heard but not shown, how long the first has waited, and for which clause.
pub data Hold { words: List<Text>, waited: Int, clause_id: Int }

pub fn hold_at(captions: Captioner, now: Millis) -> Hold? {
  released = captions.shown.partition_point(release => release.at <= now)
  from = (try captions.shown.get(released)).from
  arrived = captions.heard.partition_point(word => word.at <= now)
  if from >= arrived { return none }

  (behind, ahead) = (captions.keys[..from], captions.keys[from..arrived])
  contest = matching.contest(captions.patterns, behind, ahead, false)
  awaited = contest.challenger else panic("a word is only held for a match that's still possible")
  Hold {
    words: captions.heard[from..arrived].map(word => word.text),
    waited: now - captions.heard[from].at,
    clause_id: captions.patterns[awaited].clause_id,
  }
}
