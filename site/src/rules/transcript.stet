// Reads a timed transcript: either lines that each begin with a time, or SRT or WebVTT cues.
import html
import unicode
import ./punctuation { is_hyphen, is_opening }
import ./words { Millis, Word, is_in_order }

// The words of a line that has only a start time arrive this far apart, which is a newsreader's
// pace.
const usual_pace = 350

pub table Fault | advice: Str {
  no_time       | "needs to begin with a time, such as 0:04.5"
  bad_cue       | "needs a start time and then an end time, such as 00:04.500 --> 00:06.000"
  out_of_order  | "is timed earlier than the one before it"
}

pub data Unreadable { line: Size, fault: Fault }

pub fn Unreadable.message(self) -> Text { "Line {@line} {@fault.advice}." }

// A line or a cue, whose words don't have their own times yet.
data Passage { line: Size, start: Millis, length: Millis?, text: Text }

pub fn read(text: Str) -> List<Word> fails Unreadable {
  claim if succeeds { is_in_order(result) }

  passages = read_passages(text)
  var heard = List<Word>()
  for i, passage in passages {
    // Each passage is squeezed to end by the start of the next, so their words can't cross.
    invariant if i < passages.size {
      every word in heard { word.at <= passages[i].start }
    }

    var room: Millis? = none
    if passages.get(i + 1) is some(next) {
      room = Millis.of(next.start - passage.start)
        else fail Unreadable { line: next.line, fault: :out_of_order }
    }

    heard.append(passage.timed_words(room))
  }

  with_marks_joined(heard, line_starts(passages))
}

// How many words and marks come before each line, including each line of a cue.
fn line_starts(passages: [Passage]) -> Set<Int> {
  var starts = Set<Int>(), count = 0
  for passage in passages {
    for line in passage.text.split('\n') {
      starts.add(count)
      count += unicode.words(line).size
    }
  }

  starts
}

// Whether some marks that stand alone belong to the word after them.
fn leads_word(marks: Str, has_word_on_line: Bool) -> Bool {
  (marks.chars.any(is_opening) and marks.chars.all(char => is_opening(char) or is_hyphen(char)))
    or (marks.chars.any(is_hyphen) and not has_word_on_line)
}

// A mark that stands alone becomes part of the word before it, or of the next if it opens something
// or is a speaker's dash. `line_starts` has the position at which each line begins.
fn with_marks_joined(heard: [Word], line_starts: Set<Int> = Set()) -> List<Word> {
  proved require is_in_order(heard)
  claim is_in_order(result)

  var joined = List<Word>(), waiting = "", has_word_on_line = false
  for i, word in heard {
    if line_starts.has(i) { has_word_on_line = false }
    if not words.bare(word.text).is_empty() {
      joined.push(Word { ..word, text: "{replace(edit waiting, "")}{word.text}" })
      has_word_on_line = true
    } else if joined.is_empty()
        or not waiting.is_empty()
        or leads_word(word.text, has_word_on_line) {
      waiting.add("{word.text} ")
    } else {
      joined[joined.size - 1].text.add(" {word.text}")
    }
  }

  // These marks had no word after them.
  if waiting.is_empty() { return joined }
  if joined.is_empty() { return [Word { ..heard[0], text: waiting.trim() }] }
  joined[joined.size - 1].text.add(" {waiting.trim()}")
  joined
}

pub fn first_fault(text: Str) -> Unreadable? {
  _ = read(text) catch fault { return fault }
  none
}

// A transcript's words, with a line for each passage. Any other text is returned as it is.
pub fn without_times(text: Str) -> Text {
  passages = read_passages(text) catch _ { return text }
  passages.map(passage => words.tidy(passage.text)).join("\n")
}

// A corrected copy without its times. It may be timed itself, or have kept some of the
// transcript's.
pub fn prose(corrected: Str, transcript: Str) -> Text {
  if is_clearly_timed(corrected) or lines_of(corrected).any(starts_cue) {
    return without_times(corrected)
  }

  stamps = first_words(transcript)
  if lines_of(transcript).any(starts_cue) or first_words(corrected).first() != stamps.first() {
    return corrected
  }

  known = Set.of(stamps)
  lines_of(corrected)
    .map(line => {
      (stamp, text) = split_stamp(line)
      if known.has(stamp) { text } else { line }
    })
    .join("\n")
}

// Whether a text is a transcript, and not prose whose lines happen to begin with numbers.
fn is_clearly_timed(text: Str) -> Bool {
  if first_fault(text) is not none { return false }
  stamps = first_words(text)
  text.contains("-->") or (stamps.size > 1 and stamps.any(stamp => stamp.to_int() is none))
}

fn first_words(text: Str) -> List<Text> {
  lines_of(text).map(line => "{split_stamp(line).0}").filter(word => not word.is_empty())
}

// A line ends in LF, CRLF, or a CR alone, which `Str.lines` doesn't know.
pub fn with_line_feeds(text: Str) -> Text { text.replace("\r\n", "\n").replace("\r", "\n") }

pub fn lines_of(text: Str) -> List<Text> { with_line_feeds(text).lines().map(line => "{line}") }

// A line's first word, which is its time if it has one, and the rest.
fn split_stamp(line: Str) -> (Str, Str) {
  unicode.split_prefix_where(unicode.trim(line), char => not char.is_space())
}

fn read_passages(text: Str) -> List<Passage> {
  lines = lines_of(text.strip_prefix("\u{feff}") else text)
  if lines.any(starts_cue) { read_cues(lines) } else { read_lines(lines) }
}

// Spaces the words evenly. They're squeezed if there isn't `room` before the next passage.
fn Passage.timed_words(self, room: Millis?) -> List<Word> {
  claim is_in_order(result) and every word in result { @start <= word.at }
  claim if room is some(most) {
    every word in result { word.at <= @start + most }
  }

  spoken = unicode.words(@text)
  natural = @length else (spoken.size * usual_pace)

  // A very long cue's length, times its words, may not fit in an Int.
  length = i128(min(natural, room else natural))
  List.filled_by(spoken.size, i => Word {
    text: spoken[i],
    at: @start + Int(length * i / spoken.size),
  })
}

fn read_lines(lines: [Text]) -> List<Passage> {
  var passages = List<Passage>()
  for i, line in lines {
    (stamp, text) = split_stamp(line)
    if stamp.is_empty() { continue }
    bare_stamp = unicode.trim_where(stamp, char => char is '[' | ']')
    start = read_time(bare_stamp) else fail Unreadable { line: i + 1, fault: :no_time }
    passages.push(Passage { line: i + 1, start, length: none, text })
  }

  passages
}

fn starts_cue(line: Str) -> Bool {
  (start, rest) = line.cut_text("-->")
  rest is not none and read_time(start.trim()) is not none
}

// Text that has strayed from its cue goes with the one before it, or else the first, so none is
// lost.
fn read_cues(lines: [Text]) -> List<Passage> {
  var passages = List<Passage>(), preamble = "", is_in_note = false
  for i, line in lines {
    starts_block = i == 0 or lines[i - 1].is_blank()
    if starts_block { is_in_note = starts_note(line) }
    if line.contains("-->") {
      (start, length) = read_cue_times(line) else fail Unreadable { line: i + 1, fault: :bad_cue }
      passages.push(Passage { line: i + 1, start, length, text: replace(edit preamble, "") })
      is_in_note = false
    } else if not is_in_note and not (starts_block and names_cue(line, lines[i + 1..])) {
      edit text = if passages.is_empty() { preamble } else { passages[passages.size - 1].text }
      text.add("\n{without_markup(line)}")
    }
  }

  passages
}

// WebVTT's header and its other blocks that aren't cues each run to the next blank line.
fn starts_note(line: Str) -> Bool {
  line.trim() is "STYLE" | "REGION" or unicode.words(line).first() is some("WEBVTT" | "NOTE")
}

// A cue's name comes just before its times. Its number may be further off.
fn names_cue(line: Str, following: [Text]) -> Bool {
  is_number = line.trim().parse_digits(10) is not none
  following.first_where(next => not (is_number and next.is_blank())) is some(next)
    and next.contains("-->")
}

// Returns a cue's start and its length.
fn read_cue_times(line: Str) -> (Millis, Millis)? {
  (left, right) = line.cut_text("-->")
  start = try read_time(left.trim())
  end = try read_time(try unicode.words(try right).first())
  (start, try Millis.of(end - start))
}

// Takes out tags such as <i>, codes such as {\an8}, and the unseen marks of a line's direction.
fn without_markup(line: Str) -> Text {
  untagged = without_spans(line, "<", '>', is_tag)
  plain = without_spans(untagged, "\{", '}', code => code.starts_with("\\"))
  html.unescape(plain).replace("\u{200e}", "").replace("\u{200f}", "")
}

fn is_tag(inside: Str) -> Bool {
  inside.bytes.first() is some('a'..='z' | 'A'..='Z' | '/') or read_time(inside) is not none
}

fn without_spans(text: Str, opening: Str, closing: u8, is_markup: fn(Str) -> Bool) -> Text {
  var plain = "", rest = text
  while rest.cut_text(opening) is (before, some(opened))
      and opened.cut(closing) is (inside, some(after)) {
    plain.add(before)
    if is_markup(inside) {
      rest = after
    } else {
      plain.add(opening)
      rest = opened
    }
  }

  plain + rest
}

// Reads "4.5", "1:04.5" or "01:01:04,500".
fn read_time(stamp: Str) -> Millis? {
  (clock, fraction) = stamp.cut(if stamp.has(',') { ',' } else { '.' })
  parts = clock.split(':').list()
  if parts.size > 3 { return none }

  var seconds = 0
  for i, part in parts {
    number = try u32.of(try part.parse_digits(10))
    if i > 0 and number >= 60 { return none }
    seconds = seconds * 60 + number
  }

  digits = fraction else "0"
  if not digits.bytes.all(digit => digit.is_digit()) { return none }
  seconds * 1000 + try "{digits}000".first_bytes(3).parse_digits(10)
}

// Writes a time to a tenth of a second, as in "1:04.5".
pub fn clock(time: Millis) -> Text {
  (hours, minutes) = (time / 3_600_000, time / 60_000 % 60)
  rest = "{(time / 1000 % 60).zero_pad(2)}.{time / 100 % 10}"
  if hours > 0 { "{hours}:{minutes.zero_pad(2)}:{rest}" } else { "{minutes}:{rest}" }
}
