// Words, and what it takes for two of them to count as the same.
import unicode

// A time in a transcript, or a length of time, in milliseconds.
pub type Millis = Int where it >= 0

// A word from the speech recognizer, with any punctuation, and the time at which it arrived.
pub data Word { text: Text, at: Millis }

pub spec fn is_in_order(heard: [Word]) -> Bool {
  every later in 0..heard.size {
    every earlier in 0..later { heard[earlier].at <= heard[later].at }
  }
}

// The keys of some words in a row.
pub type Phrase = List<Text>

fn is_opening(char: Char) -> Bool { char is '¿' | '¡' | '“' | '‘' | '„' | '«' | '(' | '[' }

// Signs such as £, % and the hyphen change what a word means, so they aren't here. A space is,
// since a word's marks may stand apart from it.
fn is_punctuation(char: Char) -> Bool {
  match char {
    '.' | ',' | ';' | ':' | '!' | '?' | '…' | '—' | '–' | ' ' => true
    '"' | '\'' | '”' | '’' | '»' | ')' | ']' => true
    '。' | '、' | '，' | '！' | '？' => true
    else => is_opening(char)
  }
}

// A text without the punctuation around it.
pub fn bare(text: Str) -> Str { unicode.trim_where(text, is_punctuation) }

// A bare word, with one kind of apostrophe.
pub fn spelling(word: Str) -> Text { unicode.nfc(bare(word)).replace("’", "'") }

// What a clause sees of a word, which is its spelling without capitals.
pub fn key(word: Str) -> Text { unicode.fold_simple(spelling(word)) }

// The spellings of a text's words. A dash that stands alone isn't a word.
pub fn spellings(text: Str) -> List<Text> {
  unicode.words(text).map(spelling).filter(word => not word.is_empty())
}

// The same words as `spellings` gives, with their punctuation.
pub fn as_written(text: Str) -> List<Text> {
  claim result.size == spellings(text).size

  var found = List<Text>()
  for word in unicode.words(text) {
    if not spelling(word).is_empty() { found.push(word) }
  }

  found
}

pub fn phrase(text: Str) -> Phrase { spellings(text).map(word => unicode.fold_simple(word)) }

// Trims a text, and leaves one space between its words.
pub fn tidy(text: Str) -> Text { unicode.words(text).join(" ") }

// A mark that stands alone becomes part of the word before it, or of the next if it opens
// something.
pub fn with_marks_joined(heard: [Word]) -> List<Word> {
  proved require is_in_order(heard)
  claim is_in_order(result)

  var joined = List<Word>(), waiting = ""
  for word in heard {
    if not bare(word.text).is_empty() {
      joined.push(Word { ..word, text: "{replace(edit waiting, "")}{word.text}" })
    } else if joined.is_empty() or not waiting.is_empty() or word.text.chars.all(is_opening) {
      waiting.add("{word.text} ")
    } else {
      joined[joined.size - 1].text.add(" {word.text}")
    }
  }

  // These marks had no word after them.
  if waiting.is_empty() { return joined }
  if joined.is_empty() { return [Word { ..heard[0], text: waiting.trim() }] }
  joined[joined.size - 1].text.add(" {waiting.trim()}")
  joined
}

// Gives a replacement the punctuation that opened the first word it replaces and closed the last.
// Words that are replaced by nothing take their punctuation with them.
pub fn punctuated(replacement: Str, first: Str, last: Str) -> Text {
  if replacement.is_empty() { return "" }
  (opening, _) = unicode.split_prefix_where(first, is_punctuation)
  (_, closing) = unicode.split_suffix_where(last, is_punctuation)

  // A replacement such as "St." may have some of that punctuation already.
  overlapped(overlapped(opening, replacement), closing)
}

// Joins two texts, with as much as both ends the first and begins the second written once.
fn overlapped(first: Str, second: Str) -> Text {
  for (at, _) in unicode.char_indices(first) {
    if second.strip_prefix(first[at..]) is some(rest) { return first + rest }
  }

  first + second
}
