// Decides whether a comma goes with the words after it, in a sentence that is still arriving. As in
// matching.stet, `behind` has the keys up to that place, and `ahead` those that have come since.
import ./matching { Pattern }
import ./punctuation
import ./release { can_release, match_size, wording }
import ./replacements
import ./words { Word }

// A word without the comma that's its last mark, if it has one. That may stand apart from it.
pub fn without_comma(text: Str) -> Str {
  claim result.is_empty() == text.is_empty()

  for mark in punctuation.commas {
    if text.strip_suffix(mark) is some(rest) and not rest.trim().is_empty() { return rest.trim() }
  }

  text
}

// While it's in doubt, a pattern that would take the comma is awaited.
pub type Fate = stays | goes | in_doubt(awaited: Size)

// Whether the best complete match is one that takes the comma.
pub fn is_taken(patterns: [Pattern], behind: [Text], ahead: [Text], has_ended: Bool) -> Bool {
  // Nothing is complete before its first word, and asking each pattern would be slow.
  not ahead.is_empty()
    and matching.contest(patterns, behind, ahead, has_ended).winner is some(winner)
    and patterns[winner].takes_comma
}

// The keys that will have come, at the least, if this pattern is to match.
fn by_then(pattern: Pattern, ahead: [Text]) -> [Text] {
  if ahead.size < pattern.heard.size { pattern.heard } else { ahead }
}

// A pattern can't win once it's ruled out, or if a better one is complete by the time that its own
// words have come.
fn may_win(patterns: [Pattern], at: Size, behind: [Text], ahead: [Text], has_ended: Bool) -> Bool {
  proved require at < patterns.size

  pattern = patterns[at]
  if pattern.standing(behind, ahead, has_ended) == :ruled_out { return false }
  leader =
    matching.contest(patterns, behind, by_then(pattern, ahead), has_ended).winner else return true
  (pattern.heard.size, leader) >= (patterns[leader].heard.size, at)
}

// The first pattern that may win, of those that take the comma or of those that don't.
fn contender(
  takes_comma: Bool,
  patterns: [Pattern],
  behind: [Text],
  ahead: [Text],
  has_ended: Bool,
) -> Size? {
  claim if result is some(at) {
    at < patterns.size
      and patterns[at].takes_comma == takes_comma
      and may_win(patterns, at, behind, ahead, has_ended)
  } else {
    every at in 0..patterns.size {
      patterns[at].takes_comma != takes_comma or not may_win(patterns, at, behind, ahead, has_ended)
    }
  }

  for at, pattern in patterns {
    if pattern.takes_comma == takes_comma and may_win(patterns, at, behind, ahead, has_ended) {
      return at
    }
  }

  none
}

// The comma can be settled before the match is, if every match that may win would treat it alike.
pub fn fate(patterns: [Pattern], behind: [Text], ahead: [Text], has_ended: Bool) -> Fate {
  claim match result {
    :stays => not is_taken(patterns, behind, ahead, has_ended)
    :goes => is_taken(patterns, behind, ahead, has_ended)
    :in_doubt(awaited) => not has_ended
      and awaited < patterns.size
      and patterns[awaited].takes_comma
      and patterns[awaited].standing(behind, ahead, has_ended) != :ruled_out
  }

  awaited = contender(true, patterns, behind, ahead, has_ended) else return :stays
  is_sure = is_taken(patterns, behind, ahead, has_ended)
    and contender(false, patterns, behind, ahead, has_ended) is none
  if is_sure { :goes } else { :in_doubt(awaited) }
}

// Whether the first held words would end in a comma that was heard. If the heard marks add nothing
// to a replacement, then it's a removal, or its comma was typed.
pub fn has_comma_to_lose(patterns: [Pattern], winner: Size?, held: [Word]) -> Bool {
  proved require can_release(patterns, winner, held)

  last = held[match_size(patterns, winner) - 1].text
  if without_comma(last) == last { return false }
  pattern = patterns[winner else return true]
  unclosed = replacements.punctuated(pattern.replacement, held[0].text, "", pattern.named)
  wording(patterns, winner, held) != unclosed
}

// What's to become of any comma after the first held words. `keys` has their sentence so far.
pub fn fate_after(
  patterns: [Pattern],
  winner: Size?,
  keys: [Text],
  held: [Word],
  has_ended: Bool,
) -> Fate {
  proved require can_release(patterns, winner, held) and held.size <= keys.size

  size = match_size(patterns, winner)
  if not has_comma_to_lose(patterns, winner, held[..size]) { return :stays }
  to = keys.size - held.size + size
  fate(patterns, keys[..to], keys[to..], has_ended)
}

// No later words can show that a comma was settled too soon.
pub proof fn fate_is_final(
  patterns: [Pattern],
  behind: [Text],
  earlier: [Text],
  ahead: [Text],
  has_ended: Bool,
) {
  require earlier.is_prefix_of(ahead)

  spec settled = fate(patterns, behind, earlier, false)
  claim settled is :in_doubt(_) or fate(patterns, behind, ahead, has_ended) == settled

  prove every at in 0..patterns.size {
    may_win(patterns, at, behind, earlier, false)
      or not may_win(patterns, at, behind, ahead, has_ended)
  } by {
    loser_stays_out(patterns, at, behind, earlier, ahead, has_ended)
  }

  if matching.contest(patterns, behind, earlier, false).winner is some(winner) {
    matching.standing_is_final(patterns[winner], behind, earlier, ahead, has_ended)
  }
}

proof fn loser_stays_out(
  patterns: [Pattern],
  at: Size,
  behind: [Text],
  earlier: [Text],
  ahead: [Text],
  has_ended: Bool,
) {
  require at < patterns.size and earlier.is_prefix_of(ahead)
  claim may_win(patterns, at, behind, earlier, false)
    or not may_win(patterns, at, behind, ahead, has_ended)

  spec (first, then) = (by_then(patterns[at], earlier), by_then(patterns[at], ahead))
  if patterns[at].standing(behind, ahead, has_ended) != :ruled_out
      and matching.contest(patterns, behind, first, false).winner is some(leader) {
    matching.standing_is_final(patterns[leader], behind, first, then, has_ended)
  }
}
