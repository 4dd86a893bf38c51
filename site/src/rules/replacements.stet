// Puts a replacement inside the punctuation of the words that it replaces.
import unicode
import ./punctuation
import ./words { Marked, Word, bare, split_marks }

// The marks that are typed at the edges of a clause's heard words. Matching ignores them, but where
// they're heard, they're replaced along with the words.
pub data NamedMarks {
  first_apostrophe: Bool = false,
  last_apostrophe: Bool = false,
  stop: Bool = false,
}

// The dots of an ellipsis name no stop.
pub fn named_marks(typed: Str) -> NamedMarks {
  text = unicode.trim(typed)
  NamedMarks {
    first_apostrophe: not split_first_apostrophe(text).0.is_empty(),
    last_apostrophe: not split_last_apostrophe(text).1.is_empty(),
    stop: text.ends_with(".") and not text.ends_with(".."),
  }
}

// Those that can go from a match with this last word. Only an abbreviation's stop can.
pub fn NamedMarks.replaceable(self, last: Word) -> NamedMarks {
  NamedMarks { ..self, stop: @stop and last.has_abbreviation_stop }
}

// Gives a replacement the punctuation that opened the first word it replaces and closed the last,
// but for any `replaced` marks that touch those words. Words that are replaced by nothing take
// their punctuation with them.
pub fn punctuated(
  replacement: Str,
  first: Str,
  last: Str,
  replaced: NamedMarks = NamedMarks {},
) -> Text {
  if replacement.is_empty() { return "" }
  (opening, marks) = (split_marks(first).opening, split_marks(last).closing)
  closing = if replaced.stop and marks.strip_prefix(".") is some(rest) { rest } else { marks }
  begun = with_opening(replacement, opening, replaced.first_apostrophe)
  with_closing(begun, closing, replaced.last_apostrophe)
}

// An apostrophe of the replacement's own stands for the one that goes, and not for a quote beside
// it.
fn with_opening(replacement: Str, opening: Str, is_named: Bool) -> Text {
  (kept, apostrophe) = split_last_apostrophe(opening)
  Marked { opening: own_opening, inner, closing: own_closing } = split_marks(replacement)
  (own_outer, own_apostrophe) = split_last_apostrophe(own_opening)
  marks = if is_named and not apostrophe.is_empty() {
    overlapped(kept, own_outer) + own_apostrophe
  } else {
    overlapped(opening, own_opening)
  }

  "{marks}{gap(marks + inner, inner)}{inner}{own_closing}"
}

fn with_closing(replacement: Str, closing: Str, is_named: Bool) -> Text {
  (apostrophe, kept) = split_first_apostrophe(closing)
  Marked { opening: own_opening, inner, closing: own_closing } = split_marks(replacement)
  (own_apostrophe, own_outer) = split_first_apostrophe(own_closing)
  marks = if is_named and not apostrophe.is_empty() {
    own_apostrophe + overlapped(own_outer, kept)
  } else if inner.is_empty() {
    return overlapped(replacement, closing)
  } else {
    overlapped(own_closing, closing)
  }

  "{own_opening}{inner}{gap(inner + marks, inner)}{marks}"
}

// Marks stand apart from words that they'd change, as "..." would make 5 of .5, and "--" of -5.
fn gap(joined: Str, inner: Str) -> Str {
  if bare(joined) == inner { "" } else { " " }
}

// Joins two texts, with as much as both ends the first and begins the second written once. A
// replacement such as "St." may have some of its words' punctuation already.
fn overlapped(first: Str, second: Str) -> Text {
  for (at, _) in unicode.char_indices(first) {
    if second.strip_prefix(first[at..]) is some(rest) { return first + rest }
  }

  first + second
}

// The apostrophes that touch a text's words at its start and at its end. Either may be empty.
pub fn touching_apostrophes(text: Str) -> (Str, Str) {
  Marked { opening, closing, .. } = split_marks(text)
  (split_last_apostrophe(opening).1, split_first_apostrophe(closing).0)
}

// The one apostrophe that a text starts with, which may be empty, and then the rest.
fn split_first_apostrophe(text: Str) -> (Str, Str) {
  for mark in punctuation.apostrophes {
    if text.strip_prefix(mark) is some(rest) { return (mark, rest) }
  }

  ("", text)
}

// The rest of a text, and then the one apostrophe that it ends with, which may be empty.
fn split_last_apostrophe(text: Str) -> (Str, Str) {
  for mark in punctuation.apostrophes {
    if text.strip_suffix(mark) is some(rest) { return (rest, mark) }
  }

  (text, "")
}
