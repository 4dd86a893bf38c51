// One step of the captions: some heard words, and what goes on screen for them.
import ./matching { Contest, Pattern }
import ./replacements
import ./words { Millis, Word }

// The heard words `from..to` went on screen as `text`, at the time `at`. The other fields say what
// was known then of their sentence: its start, how far it had `arrived`, and whether it had ended.
pub data Release {
  from: Size,
  to: Size,
  text: Text,
  // The marks that the last word shown gained from this removal: ending marks, closing brackets and
  // closing quotes.
  gained: List<Char>,
  // The brackets and quotes that this removal, and any just before it, left for the next word.
  waiting: List<Char>,
  // The comma that closed these words went with the removal after them.
  lost_comma: Bool,
  at: Millis,
  contest: Contest,
  sentence_start: Size,
  arrived: Size,
  had_ended: Bool,
} where sentence_start <= from < to <= arrived

pub fn Release.gained_text(self) -> Text { Text.from_chars(@gained) }

// Only a removal has none.
pub fn has_words(release: Release) -> Bool { not release.text.is_empty() }

// Whether the words are held that this winner replaces, or if there's none, at least one is.
pub spec fn can_release(patterns: [Pattern], winner: Size?, held: [Word]) -> Bool {
  if winner is some(at) {
    at < patterns.size and patterns[at].heard.size <= held.size
  } else {
    held.size > 0
  }
}

// How many of the held words are released together.
pub fn match_size(patterns: [Pattern], winner: Size?) -> Size {
  proved require if winner is some(at) { at < patterns.size }

  if winner is some(at) { patterns[at].heard.size } else { 1 }
}

// The winner's replacement for the first held words, or if there's none, the first as it was heard.
pub fn wording(patterns: [Pattern], winner: Size?, held: [Word]) -> Text {
  proved require can_release(patterns, winner, held)

  pattern = patterns[winner else return held[0].text]
  last = held[pattern.heard.size - 1]
  replacements.punctuated(
    pattern.replacement,
    held[0].text,
    last.text,
    pattern.named.replaceable(last),
  )
}
