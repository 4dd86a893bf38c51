// Which characters are punctuation, in any script. Signs such as £, % and the hyphen change what a
// word means, so they aren't.
import unicode

// Unicode has a property for the marks that end a sentence or a part of one.
const terminal_marks: Set<Char> = characters_with("Terminal_Punctuation")

fn characters_with(property: Str) -> Set<Char> {
  ranges = unicode.property_ranges(property) else panic("Unicode has this property")
  var found = Set<Char>()
  for at in 0..ranges.size by 2 {
    for code in ranges[at]..=ranges[at + 1] {
      found.add(Char.of(u32(code)) else panic("it's a character"))
    }
  }

  found
}

// These open a question or an exclamation.
fn is_inverted(char: Char) -> Bool { char is '¿' | '¡' | '⸘' | '\u{1e95e}' | '\u{1e95f}' }

// The other marks that Unicode doesn't tell from signs such as % and &.
fn is_other_mark(char: Char) -> Bool {
  match char {
    // The middle dot is Greek's semicolon.
    '·' | '…' | '‥' | '᠁' | '︐'..='︖' | '︙' => true
    // Armenian, Coptic, Medefaidrin and SignWriting.
    '՜' | '՝' | '՞' | '⳹' | '⳺' | '⳻' | '⳾' | '\u{16e9a}' | '\u{1da8b}' => true
    '⁏' | '⁝' | '⸲' | '⸴' | '⸵' | '⹉' => true
    else => false
  }
}

pub fn is_opening(char: Char) -> Bool {
  is_inverted(char) or unicode.category(char) is :open_punctuation | :initial_punctuation
}

// A space counts, since a word's marks may stand apart from it.
pub fn is_punctuation(char: Char) -> Bool {
  match unicode.category(char) {
    :open_punctuation | :close_punctuation | :initial_punctuation | :final_punctuation => true
    :other_punctuation => terminal_marks.has(char)
      or is_single_quote(char)
      or is_double_quote(char)
      or is_inverted(char)
      or is_other_mark(char)
    else => char is '—' | '–' | ' '
  }
}

pub fn is_ending_mark(char: Char) -> Bool {
  char is '.' | '?' | '!' | '。' | '？' | '！' | '।' | '۔' | '؟'
}

// The commas that a removal can take from the word before it.
pub const commas = [",", "，", "、", "،"]

// The single quotes that can also stand for a missing letter.
pub const apostrophes = ["'", "’", "‘"]

// The dots that can be a decimal point.
pub fn is_dot(char: Char) -> Bool { char is '.' | '．' | '﹒' | '․' | '·' }

// This includes the signs and rarer dashes that get typed for one.
pub fn is_hyphen(char: Char) -> Bool {
  char is '-' | '‐' | '‑' | '‒' | '―' | '−' | '⸺' | '⸻' | '﹘' | '﹣' | '－'
}

// Unlike a hyphen, these part two words even with no spaces around them.
pub fn is_dash(char: Char) -> Bool { char is '‒' | '–' | '—' | '―' | '⸺' | '⸻' | '﹘' }

fn is_single_quote(char: Char) -> Bool { char is '\'' | '‘' | '’' | '‚' | '‛' | '＇' }

fn is_double_quote(char: Char) -> Bool {
  char is '"' | '“' | '”' | '„' | '\u{201f}' | '⹂' | '\u{301d}' | '\u{301e}' | '\u{301f}'
    | '\u{ff02}' | '\u{05f4}'
}

pub fn is_bracket_or_quote(char: Char) -> Bool {
  match unicode.category(char) {
    :open_punctuation | :close_punctuation | :initial_punctuation | :final_punctuation => true
    else => is_single_quote(char) or is_double_quote(char)
  }
}

// A bracket, or a quote that can't be an apostrophe.
pub fn is_enclosing(char: Char) -> Bool { is_bracket_or_quote(char) and not is_single_quote(char) }

pub fn always_opens(char: Char) -> Bool { unicode.category(char) == :open_punctuation }
pub fn always_closes(char: Char) -> Bool { unicode.category(char) == :close_punctuation }

// Languages pair their quotes in many ways, as in „this“ and »this«.
pub fn are_pair(opening: Char, closing: Char) -> Bool {
  match opening {
    '«' | '»' => closing is '«' | '»'
    '‹' | '›' => closing is '‹' | '›'
    '\u{fd3f}' => closing == '\u{fd3e}'
    _ if is_double_quote(opening) => is_double_quote(closing)
    // Unicode has a closing bracket just after its opening one, or next but one, as with [ and ].
    else => 1 <= Int(u32(closing)) - Int(u32(opening)) <= 2
  }
}
