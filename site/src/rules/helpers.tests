// Short ways to write the values that the tests of the rules need.
import ./matching { Neighbors, Pattern }
import ./words

pub fn pattern(
  heard: Str,
  replacement: Str,
  id: Int = 1,
  only_after: [Str] = [],
  never_after: [Str] = [],
  only_before: [Str] = [],
  never_before: [Str] = [],
) -> Pattern {
  Pattern {
    clause_id: id,
    heard: words.phrase(heard),
    replacement,
    preceding: neighbors(only_after, never_after),
    following: neighbors(only_before, never_before),
  }
}

fn neighbors(required: [Str], forbidden: [Str]) -> Neighbors {
  Neighbors { required: required.map(words.phrase), forbidden: forbidden.map(words.phrase) }
}

// Reads words with their times in milliseconds, as in "seven@0 oaks@300".
pub fn timed(text: Str) -> List<words.Word> {
  text.words().list().map(word => {
    (spoken, at) = word.cut('@')
    words.Word { text: spoken, at: at?.to_int() else panic("a word needs a time") }
  })
}
