// Decides whether a comma goes with the words after it, in a sentence that is still arriving. As in
// matching.stet, `behind` has the keys up to that place, and `ahead` those that have come since.
import ./matching { Pattern }

// While it's in doubt, a pattern that would take the comma is awaited.
pub type Fate = stays | goes | in_doubt(awaited: Size)

// Whether the best complete match is one that takes the comma.
pub fn is_taken(patterns: [Pattern], behind: [Text], ahead: [Text], has_ended: Bool) -> Bool {
  matching.contest(patterns, behind, ahead, has_ended).winner is some(winner)
    and patterns[winner].takes_comma
}

// A pattern can't win once it's ruled out, or if a better one is complete by the time that its own
// words have come.
fn may_win(patterns: [Pattern], at: Size, behind: [Text], ahead: [Text], has_ended: Bool) -> Bool {
  pattern = patterns[at]
  if pattern.standing(behind, ahead, has_ended) == :ruled_out { return false }
  by_then = if ahead.size < pattern.heard.size { pattern.heard[..] } else { ahead }
  leader = matching.contest(patterns, behind, by_then, has_ended).winner else return true
  (pattern.heard.size, leader) >= (patterns[leader].heard.size, at)
}

// The first pattern that may win, of those that take the comma or of those that don't.
fn contender(
  takes_comma: Bool,
  patterns: [Pattern],
  behind: [Text],
  ahead: [Text],
  has_ended: Bool,
) -> Size? {
  for at, pattern in patterns {
    if pattern.takes_comma == takes_comma and may_win(patterns, at, behind, ahead, has_ended) {
      return at
    }
  }

  none
}

// The comma can be settled before the match is, if every match that may win would treat it alike.
pub fn fate(patterns: [Pattern], behind: [Text], ahead: [Text], has_ended: Bool) -> Fate {
  awaited = contender(true, patterns, behind, ahead, has_ended) else return :stays
  is_sure = is_taken(patterns, behind, ahead, has_ended)
    and contender(false, patterns, behind, ahead, has_ended) is none
  if is_sure { :goes } else { :in_doubt(awaited) }
}
