// What a viewer sees, and what's being held back, at one moment of a replay.
import unicode
import ./captioner { Captioner }
import ./comparison { Verdict }
import ./matching
import ./release { Release }
import ./review { Review }
import ./words { Millis, Word }

// Broadcast captions roll up in two lines of 32 characters.
const line_width = 32
const line_count = 2

// The replay has this much quiet at each end.
const margin = 500

// The times at which a replay starts and ends.
pub fn span(heard: [Word]) -> (Millis, Millis) {
  first = heard.first() else return (0, 0)
  (max(first.at - margin, 0), heard[heard.size - 1].at + margin)
}

// The verdict on each heard word. Without a corrected copy, they're all taken to be right.
pub fn verdicts(review: Review) -> List<Verdict> {
  var found = List.filled(review.captions.heard.size, Verdict.right)
  for finding in review.findings { found[finding.from..finding.to].fill(finding.verdict) }

  found
}

pub data ScreenWord {
  key id: Size,
  text: Text,
  at: Millis,
  line: Int,
  column: Int,
  verdict: Verdict,
  is_replacement: Bool,
  // This isn't a word, but the marks that the one before it gained from a removal.
  is_gained: Bool,
}

// The words of all of a program's captions, each in the place that it has for good.
pub type Layout { pub readonly placed: List<ScreenWord> = [] }
  claim @placed.size == 0 or (@placed[0].line == 0 and @placed[0].column == 0)
  claim every i in 1..@placed.size { follows(@placed[i], @placed[i - 1]) }
  claim is_in_reading_order(@placed)

// A word's place depends on no later word. It's beside the last if it fits, and otherwise below.
// A removal's marks touch the last word, whether or not they fit.
spec fn follows(word: ScreenWord, last: ScreenWord) -> Bool {
  beside = last.column + unicode.display_width(last.text) + 1
  if word.is_gained {
    word.line == last.line and word.column == beside - 1
  } else if beside + unicode.display_width(word.text) <= line_width {
    word.line == last.line and word.column == beside
  } else {
    word.line == last.line + 1 and word.column == 0
  }
}

spec fn is_in_reading_order(placed: [ScreenWord]) -> Bool {
  every later in 0..placed.size {
    every earlier in 0..later {
      placed[earlier].at <= placed[later].at and placed[earlier].line <= placed[later].line
    }
  }
}

// A release's words and then any marks that it adds, each with its time, and whether it's the
// marks.
spec fn timed_words(release: Release) -> [(Text, Int, Bool)] {
  unicode.words(release.text).map(text => (text, release.at, false))
    + [release.gained_text()]
      .filter(marks => not marks.is_empty())
      .map(marks => (marks, release.at, true))
}

spec fn Layout.timed_words(self) -> [(Text, Int, Bool)] {
  @placed.map(word => (word.text, word.at, word.is_gained))
}

pub fn lay_out(review: Review) -> Layout {
  // The screen gets just the words that were released, in order, each at the time of its release.
  claim result.timed_words() == review.captions.shown.flat_map(timed_words)

  given = verdicts(review)
  var layout = Layout {}
  for i, release in review.captions.shown {
    invariant layout.timed_words() == review.captions.shown[..i].flat_map(timed_words)

    layout.add(release, given[release.from])
  }

  layout
}

fn Layout.add(edit self, release: Release, verdict: Verdict) {
  proved require every word in @placed { word.at <= release.at }
  claim @timed_words() == (old self).timed_words() + timed_words(release)
  claim every word in @placed { word.at <= release.at }

  for text in unicode.words(release.text) { @put(text, release, verdict, is_gained: false) }

  if not release.gained_text().is_empty() {
    @put(release.gained_text(), release, verdict, is_gained: true)
  }
}

fn Layout.put(edit self, text: Str, release: Release, verdict: Verdict, is_gained: Bool) {
  proved require every word in @placed { word.at <= release.at }
  claim @timed_words() == (old self).timed_words() + [(text, release.at, is_gained)]
  claim every word in @placed { word.at <= release.at }

  (line, column) = @place_for(text, is_gained)
  @placed.push(ScreenWord {
    id: @placed.size,
    text,
    at: release.at,
    line,
    column,
    verdict,
    is_replacement: release.contest.winner is not none,
    is_gained,
  })
}

fn Layout.place_for(self, text: Str, is_gained: Bool) -> (Int, Int) {
  last = @placed.last() else return (0, 0)
  beside = last.column + unicode.display_width(last.text) + 1
  if is_gained {
    (last.line, beside - 1)
  } else if beside + unicode.display_width(text) > line_width {
    (last.line + 1, 0)
  } else {
    (last.line, beside)
  }
}

// The words of one line that have been released by this time.
spec fn line_at(placed: [ScreenWord], line: Int, now: Int) -> [ScreenWord] {
  placed.filter(word => word.at <= now and word.line == line)
}

// Whether these are the last two lines that have been begun, with every word released on them.
pub spec fn Layout.is_screen(self, lines: [List<ScreenWord>], now: Int) -> Bool {
  if lines.size == 0 {
    return every word in @placed { word.at > now }
  }

  if any line in lines { line.size == 0 } { return false }
  top = lines[0][0].line
  lines.size == min(top + lines.size, line_count)
    and (every word in @placed { word.at > now or word.line < top + lines.size })
    and every row in 0..lines.size { lines[row] == line_at(@placed, top + row, now) }
}

pub fn Layout.lines_at(self, now: Millis) -> List<List<ScreenWord>> {
  claim @is_screen(result, now)

  shown = @placed[..@placed.partition_point(word => word.at <= now)]
  last = shown.last() else return []
  var lines = List<List<ScreenWord>>()
  top = max(last.line + 1 - line_count, 0)
  for line in top..last.line + 1 {
    invariant lines.size == line - top
    invariant every row in 0..lines.size {
      lines[row] == line_at(@placed, top + row, now) and lines[row].size > 0
    }

    start = shown.partition_point(word => word.line < line)
    proof line_lies_between(@placed, line, now, start, shown.size)
    lines.push(shown[start..].filter(word => word.line == line))
  }

  lines
}

// A line's words are all between where it starts and the first word that's still to be released.
proof fn line_lies_between(placed: [ScreenWord], line: Int, now: Int, start: Int, end: Int) {
  require 0 <= start <= end <= placed.size
  require every i in 0..start { placed[i].line != line }
  require every i in 0..placed.size { (placed[i].at <= now) == (i < end) }
  claim placed[start..end].filter(word => word.line == line) == line_at(placed, line, now)

  if placed.size > 0 {
    size = placed.size - 1
    line_lies_between(placed[..size], line, now, min(start, size), min(end, size))
  }
}

// Words are placed in the order of their times, so a later word can only go at a line's end.
proof fn line_grows(placed: [ScreenWord], line: Int, earlier: Int, later: Int) {
  require is_in_reading_order(placed) and earlier <= later
  claim line_at(placed, line, earlier).is_prefix_of(line_at(placed, line, later))

  if placed.last() is some(last) {
    line_grows(placed[..placed.size - 1], line, earlier, later)
    if last.at <= earlier {
      filter_same(
        placed,
        word => word.at <= earlier and word.line == line,
        word => word.at <= later and word.line == line,
      )
    }
  }
}

// A line that a viewer has read is never changed. Later it's still there, with any new words at
// its end, unless two newer lines have pushed it off the top.
pub proof fn Layout.lines_only_grow(
  self,
  before: [List<ScreenWord>],
  earlier: Millis,
  after: [List<ScreenWord>],
  later: Millis,
) {
  require @is_screen(before, earlier) and @is_screen(after, later) and earlier <= later

  claim every line in before {
    after.size > 0 and {
      row = line[0].line - after[0][0].line
      if row < 0 { after.size == 2 } else { row < after.size and line.is_prefix_of(after[row]) }
    }
  }

  prove every line in before {
    line_at(@placed, line[0].line, earlier).is_prefix_of(line_at(@placed, line[0].line, later))
  } by {
    line_grows(@placed, line[0].line, earlier, later)
  }
}

// Words that have been heard but not shown, how long the first has waited, and for which clause.
pub data Hold { words: List<Text>, waited: Int, clause_id: Int }

// It can't panic, since the captioner claims that a word only waits while a match is in doubt.
pub fn hold_at(captions: Captioner, now: Millis) -> Hold? {
  claim never panics
  claim if result is some(hold) { 0 <= hold.waited < captions.limit }

  released = captions.shown.partition_point(release => release.at <= now)
  next = try captions.shown.get(released)
  from = next.from
  arrived = captions.heard.partition_point(word => word.at <= now)
  if from >= arrived { return none }

  (behind, ahead) = (captions.keys[next.sentence_start..from], captions.keys[from..arrived])
  contest = matching.contest(captions.patterns, behind, ahead, false)
  (keys, held) = (captions.keys[next.sentence_start..arrived], captions.heard[from..arrived])

  // The captioner's claim on held words covers this moment.
  prove arrived <= next.arrived and now < next.at
  spec known = captions.heard[..next.arrived]
  prove known[arrived - 1].at <= now and (arrived == known.size or now < known[arrived].at)
  prove captioner.is_in_doubt(captions.patterns, keys, known[from..arrived], false)
  awaited = captioner.awaited(captions.patterns, contest, keys, held, false)
    else panic("a word is only held for a match that's still possible")
  Hold {
    words: held.map(word => word.text),
    waited: now - captions.heard[from].at,
    clause_id: captions.patterns[awaited].clause_id,
  }
}
