// Decides what becomes of all that removed words leave: their sentence's capital, a speaker's dash,
// their brackets and quotes, and their ending marks. comma.stet has the comma before them.
import ./capitals
import ./punctuation { is_ending_mark }
import ./release { Release }
import ./sentences
import ./words { Marked, Word }

// How far the captioner has got. The heard words at `from` are the next to be released.
pub data Progress {
  heard: [Word],
  from: Size,
  sentence_start: Size,
  shown: [Release],
  // The position of the last release that wasn't a removal.
  last_with_words: Size?,
}

// Gives the next words shown their sentence's capital, and any dash, brackets or quotes that the
// removals just before them have left.
pub fn Progress.pass_on_to(self, take text: Text) -> Text {
  removed_from = @last_with_words.map(at => @shown[at].to) else 0
  is_first = removed_from <= @sentence_start
  if is_first and capitals.begins_with_capital(@heard[@sentence_start].text) {
    text = capitals.capitalized(text)
  }

  with_dash_from(@heard[removed_from..@from], after_marks(waiting_marks(@shown), text))
}

// The marks that are left if the words `from..to` are removed. None is gained if there's no word on
// screen, and an ending mark only by a word of its own sentence.
pub fn Progress.left_by_removal(self, to: Size) -> Leftovers {
  (removed, waiting) = (@heard[@from..to], waiting_marks(@shown))
  at = @last_with_words
    else return Leftovers { waiting: left_by(removed, waiting, keeps_ending: false).waiting }
  keeps_ending = @heard[to - 1].ends_sentence
    and @shown[at].to > @sentence_start
    and can_take_ending(@shown[at].text)
  left_by(removed, waiting, keeps_ending)
}

// Gives a text the first speaker's dash among the removed words, unless it has one.
pub fn with_dash_from(removed: [Word], take text: Text) -> Text {
  claim if removed.is_empty() { result == old text }
  claim result.size >= (old text).size

  for word in removed {
    dash = sentences.speakers_dash(word.text)
    if not dash.is_empty() and sentences.speakers_dash(text).is_empty() { return "{dash} {text}" }
  }

  text
}

// The marks that are waiting for the next word shown.
pub fn waiting_marks(shown: [Release]) -> [Char] {
  if shown.last() is some(last) { last.waiting } else { [] }
}

pub fn after_marks(marks: [Char], take text: Text) -> Text {
  if marks.is_empty() { text } else { Text.from_chars(marks) + text }
}

// Whether a text ends in a word, with at most some quotes, brackets or apostrophes after it.
pub fn can_take_ending(text: Str) -> Bool {
  Marked { inner, closing, .. } = words.split_marks(text)
  not inner.is_empty()
    and closing.chars.all(char => char == ' ' or punctuation.is_bracket_or_quote(char))
}

// The `waiting` marks go to the next word shown, and the `gained` ones are added after the last.
pub type Leftovers { pub readonly waiting: List<Char>, pub readonly gained: List<Char> = [] }
  claim every char in @gained { may_be_gained(char) }

pub fn Leftovers.empty() -> Leftovers { Leftovers { waiting: [] } }

// All that a word on screen may gain: an ending mark, a closing bracket, or a quote that can close.
pub spec fn may_be_gained(char: Char) -> Bool {
  is_ending_mark(char) or (punctuation.is_enclosing(char) and not punctuation.always_opens(char))
}

// Brackets show which way they face. Most quotes don't, so they go by their side of the word.
fn Leftovers.place(edit self, char: Char, is_in_front: Bool) {
  claim @gained.filter(is_ending_mark) == (old @gained).filter(is_ending_mark)

  if is_ending_mark(char) or not punctuation.is_enclosing(char) { return }
  if punctuation.always_opens(char) or (is_in_front and not punctuation.always_closes(char)) {
    @waiting.push(char)
  } else if @waiting.find_last_where(it => punctuation.are_pair(it, char)) is some(at) {
    // This pair holds only removed words, and goes with them.
    _ = @waiting.remove(at)
  } else {
    @gained.push(char)
  }
}

fn Leftovers.add(edit self, removed: Word, keeps_ending: Bool) {
  spec due = sentences.ending_marks(removed)
  claim @gained.filter(is_ending_mark)
    == (old @gained).filter(is_ending_mark) + (if keeps_ending { due } else { [] })

  Marked { opening, inner, .. } = words.split_marks(removed.text)
  for char in opening.chars { @place(char, is_in_front: true) }

  // A pair may begin or end inside the word, as in "word(s)".
  for char in inner.chars {
    if punctuation.always_opens(char) or punctuation.always_closes(char) {
      @place(char, is_in_front: false)
    }
  }

  for char in sentences.closing_marks(removed) {
    if not is_ending_mark(char) {
      @place(char, is_in_front: false)
    } else if keeps_ending {
      @gained.push(char)
    }
  }
}

// `waiting` has what the removals just before this one have left for the next word.
pub fn left_by(removed: [Word], waiting: [Char], keeps_ending: Bool) -> Leftovers {
  claim result.gained.filter(is_ending_mark)
    == if keeps_ending and removed.last() is some(word) { sentences.ending_marks(word) } else { [] }

  var left = Leftovers { waiting }
  last = removed.last() else return left
  for word in removed[..removed.size - 1] {
    invariant left.gained.filter(is_ending_mark).is_empty()

    left.add(word, keeps_ending: false)
  }

  left.add(last, keeps_ending)
  left
}
