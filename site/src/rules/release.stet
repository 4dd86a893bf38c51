// One step of the captions: some heard words, and what went on screen for them.
import ./matching { Contest }
import ./words { Millis }

// The heard words `from..to` went on screen as `text`, at the time `at`. The other fields say what
// was known then of their sentence: its start, how far it had `arrived`, and whether it had ended.
pub data Release {
  from: Size,
  to: Size,
  text: Text,
  // The marks that the last word shown gained from this removal: ending marks, closing brackets and
  // closing quotes.
  gained: List<Char>,
  // The brackets and quotes that this removal, and any just before it, left for the next word.
  waiting: List<Char>,
  // The comma that closed these words went with the removal after them.
  lost_comma: Bool,
  at: Millis,
  contest: Contest,
  sentence_start: Size,
  arrived: Size,
  had_ended: Bool,
} where sentence_start <= from < to <= arrived

pub fn Release.gained_text(self) -> Text { Text.from_chars(@gained) }

// Only a removal has none.
pub fn has_words(release: Release) -> Bool { not release.text.is_empty() }
