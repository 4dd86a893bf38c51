// Which characters are punctuation, in any script. Signs such as £, % and the hyphen change what a
// word means, so they aren't.
import unicode

// Unicode has a property for the marks that end a sentence or a part of one.
const terminal_marks: Set<Char> = characters_with("Terminal_Punctuation")

fn characters_with(property: Str) -> Set<Char> {
  ranges = unicode.property_ranges(property) else panic("Unicode has this property")
  var found = Set<Char>()
  for at in 0..ranges.size by 2 {
    for code in ranges[at]..=ranges[at + 1] {
      found.add(Char.of(u32(code)) else panic("it's a character"))
    }
  }

  found
}

// These open a question or an exclamation.
fn is_inverted(char: Char) -> Bool { char is '¿' | '¡' | '⸘' | '\u{1e95e}' | '\u{1e95f}' }

// The marks that Unicode gives no property of their own.
fn is_unsorted(char: Char) -> Bool {
  match char {
    // Straight quotes, and Hebrew's.
    '"' | '\'' | '\u{ff02}' | '＇' | '\u{05f4}' => true
    // The middle dot is Greek's semicolon.
    '·' | '…' | '‥' | '᠁' | '︐'..='︖' | '︙' => true
    // Armenian, Coptic, Medefaidrin and SignWriting.
    '՜' | '՝' | '՞' | '⳹' | '⳺' | '⳻' | '⳾' | '\u{16e9a}' | '\u{1da8b}' => true
    '⁏' | '⁝' | '⸲' | '⸴' | '⸵' | '⹉' => true
    else => false
  }
}

pub fn is_opening(char: Char) -> Bool {
  is_inverted(char) or unicode.category(char) is :open_punctuation | :initial_punctuation
}

// A space counts, since a word's marks may stand apart from it.
pub fn is_punctuation(char: Char) -> Bool {
  match unicode.category(char) {
    :open_punctuation | :close_punctuation | :initial_punctuation | :final_punctuation => true
    :other_punctuation => terminal_marks.has(char) or is_inverted(char) or is_unsorted(char)
    else => char is '—' | '–' | ' '
  }
}

// Earlier versions of the page knew only these marks.
pub fn was_always_punctuation(char: Char) -> Bool {
  ".,;:!?¿¡…—– \"'“”‘’„«»()[]。、，！？".chars.any(known => known == char)
}

pub fn is_ending_mark(char: Char) -> Bool {
  char is '.' | '?' | '!' | '。' | '？' | '！' | '।' | '۔' | '؟'
}

// The dots that can be a decimal point.
pub fn is_dot(char: Char) -> Bool { char is '.' | '．' | '﹒' | '․' | '·' }

// This includes the signs and rarer dashes that get typed for one.
pub fn is_hyphen(char: Char) -> Bool {
  char is '-' | '‐' | '‑' | '‒' | '―' | '−' | '⸺' | '⸻' | '﹘' | '﹣' | '－'
}

// Unlike a hyphen, these part two words even with no spaces around them.
pub fn is_dash(char: Char) -> Bool { char is '‒' | '–' | '—' | '―' | '⸺' | '⸻' | '﹘' }
