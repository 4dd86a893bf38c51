// Tells whether a word begins with a capital, and gives it one.
import unicode
import ./words { Marked, first_char }

fn is_capital(char: Char) -> Bool { unicode.lower_char(char) != char }

pub fn begins_with_capital(text: Str) -> Bool {
  first_char(words.bare(text)) is some(char) and is_capital(char)
}

// Gives a text's first word a capital, unless it has one anywhere, or begins with no letter.
pub fn capitalized(text: Str) -> Text {
  claim if begins_with_capital(text) { result == text }
  claim text.is_empty() or not result.is_empty()

  if begins_with_capital(text) { return text }
  Marked { opening, inner, closing } = words.split_marks(text)
  first = first_char(inner) else return text
  if not unicode.is_letter(first) or inner.cut(' ').0.chars.any(is_capital) { return text }
  "{opening}{unicode.title_char(first)}{inner["{first}".size..]}{closing}"
}
