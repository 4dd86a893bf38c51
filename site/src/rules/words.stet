// Words, and what it takes for two of them to count as the same.
import unicode
import ./punctuation { is_dash, is_hyphen, is_punctuation }

// A time in a transcript, or a length of time, in milliseconds.
pub type Millis = Int where it >= 0

// A word from the speech recognizer, with any punctuation, and the time at which it arrived.
// sentences.stet fills in the rest.
pub data Word {
  text: Text,
  at: Millis,
  has_abbreviation_stop: Bool = false,
  // A sentence ends at this word.
  ends_sentence: Bool = false,
  // A sentence begins at this word, even if the word before it didn't end one.
  interrupts: Bool = false,
}

pub spec fn is_in_order(heard: [Word]) -> Bool {
  every later in 0..heard.size {
    every earlier in 0..later { heard[earlier].at <= heard[later].at }
  }
}

// The keys of some words in a row.
pub type Phrase = List<Text>

// Hyphens make no word by themselves, so those that stand alone are a dash.
pub fn is_only_marks(text: Str) -> Bool {
  text.chars.all(char => is_punctuation(char) or is_hyphen(char))
}

// A text without the marks at its start. Two or more hyphens there are a long dash. A single dot
// straight before a digit is a decimal point, and stays.
fn trimmed_start(text: Str, is_mark: fn(Char) -> Bool) -> Str {
  var rest = text
  loop {
    (marks, word) = unicode.split_prefix_where(rest, is_mark)
    (hyphens, beyond) = unicode.split_prefix_where(word, is_hyphen)
    if hyphens.char_count() < 2 {
      (before, dots) = unicode.split_suffix_where(marks, punctuation.is_dot)
      has_point =
        dots.char_count() == 1 and first_char(word) is some(char) and unicode.is_digit(char)
      return if has_point and rest.strip_prefix(before) is some(figure) { figure } else { word }
    }

    rest = beyond
  }
}

fn trimmed(text: Str, is_mark: fn(Char) -> Bool) -> Str {
  var rest = trimmed_start(text, is_mark)
  loop {
    word = unicode.split_suffix_where(rest, is_mark).0
    (before, hyphens) = unicode.split_suffix_where(word, is_hyphen)
    if hyphens.char_count() < 2 { return word }
    rest = before
  }
}

// A text without the punctuation around it, or any hyphens that stand apart from it there.
pub fn bare(text: Str) -> Str {
  if is_only_marks(text) { return "" }
  var rest = text
  while rest.cut(' ') is (first, some(after)) and is_only_marks(first) { rest = after }
  while rest.cut_last(' ') is (before, some(last)) and is_only_marks(last) { rest = before }
  trimmed(rest, is_punctuation)
}

// The marks that open a text, its bare words, and the marks that close it.
pub data Marked { opening: Str, inner: Str, closing: Str }

// A text that has no word is all opening marks.
pub fn split_marks(text: Str) -> Marked {
  inner = bare(text)
  if not inner.is_empty() and text.cut_text(inner) is (opening, some(closing)) {
    Marked { opening, inner, closing }
  } else {
    Marked { opening: text, inner: "", closing: "" }
  }
}

// A text with a long dash in place of each two or more hyphens.
pub fn with_long_dashes(text: Str) -> Text {
  if not text.chars.any(is_hyphen) { return text }
  var written = "", pending = ""
  for char in text.chars {
    if is_hyphen(char) {
      pending = if pending.is_empty() { "{char}" } else { "—" }
    } else {
      written.add(replace(edit pending, ""))
      written.push_char(char)
    }
  }

  written + pending
}

// A bare word, with one kind of apostrophe, and no hyphens that stand for a long dash.
pub fn spelling(word: Str) -> Text { unicode.nfc(with_long_dashes(bare(word))).replace("’", "'") }

// What a clause sees of a word, which is its spelling without capitals.
pub fn key(word: Str) -> Text { unicode.fold_simple(spelling(word)) }

// The spellings of a text's words. A dash that stands alone isn't a word.
pub fn spellings(text: Str) -> List<Text> {
  unicode.words(text).map(spelling).filter(word => not word.is_empty())
}

// The same words as `spellings` gives, with their punctuation.
pub fn as_written(text: Str) -> List<Text> {
  claim result.size == spellings(text).size

  var found = List<Text>()
  for word in unicode.words(text) {
    if not spelling(word).is_empty() { found.push(word) }
  }

  found
}

pub fn phrase(text: Str) -> Phrase { spellings(text).map(word => unicode.fold_simple(word)) }

pub fn has_dash(text: Str) -> Bool { text.chars.any(is_dash) }

fn without_outer_dashes(text: Str) -> Str {
  trimmed(text, char => is_dash(char) or is_punctuation(char))
}

// The first of the words that dashes have run together in a key, and then the rest.
pub fn split_first_part(joined: Str) -> (Str, Str) {
  (first, rest) =
    unicode.split_prefix_where(without_outer_dashes(joined), char => not is_dash(char))
  (without_outer_dashes(first), without_outer_dashes(rest))
}

pub fn split_last_part(joined: Str) -> (Str, Str) {
  (rest, last) = unicode.split_suffix_where(without_outer_dashes(joined), char => not is_dash(char))
  (without_outer_dashes(rest), without_outer_dashes(last))
}

// A phrase in which dashes part words as spaces do.
pub fn parted_phrase(text: Str) -> Phrase {
  phrase(unicode.split_where(with_long_dashes(text), is_dash).join(" "))
}

pub fn first_char(text: Str) -> Char? {
  for char in text.chars { return char }

  none
}

// Trims a text, and leaves one space between its words.
pub fn tidy(text: Str) -> Text { unicode.words(text).join(" ") }
