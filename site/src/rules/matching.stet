// Decides which pattern matches at one place in a sentence that is still arriving. It's given the
// keys of just that sentence.
import ./exception
import ./replacements { NamedMarks }
import ./words { Phrase }

// What may stand on one side of a match. If `required` is empty, anything that isn't forbidden may.
pub data Neighbors { required: List<Phrase> = [], forbidden: List<Phrase> = [] }

// A clause, made ready for matching.
pub data Pattern {
  clause_id: Int,
  heard: Phrase,
  replacement: Text,
  // The word before the match loses its comma. comma.stet decides that.
  takes_comma: Bool = false,
  // These are replaced along with the words. Matching ignores them.
  named: NamedMarks = NamedMarks {},
  only_at_start: Bool = false,
  preceding: Neighbors = Neighbors {},
  following: Neighbors = Neighbors {},
} where not heard.is_empty() and (replacement.is_empty() or not takes_comma)

// A match is `possible` while it depends on words that haven't arrived.
pub type Standing = ruled_out | possible | complete

// What a pattern means: whether it matches at the start of `ahead`, in a finished sentence.
pub spec fn fits(pattern: Pattern, behind: [Text], ahead: [Text]) -> Bool {
  if not pattern.heard.is_prefix_of(ahead) { return false }
  if pattern.only_at_start and behind.size > 0 { return false }
  rest = ahead[pattern.heard.size..]
  (preceding, following) = (pattern.preceding, pattern.following)

  (preceding.required.is_empty() or any phrase in preceding.required { behind.ends_with(phrase) })
    and (following.required.is_empty()
      or any phrase in following.required { phrase.is_prefix_of(rest) })
    and (every phrase in preceding.forbidden { not exception.is_at_end(behind, phrase) })
    and (every phrase in following.forbidden { exception.words_due("", rest, phrase) != 0 })
}

// Where no dash joins words, an exception stops a clause if its words are there, and only then.
pub proof fn exceptions_need_their_words(pattern: Pattern, behind: [Text], ahead: [Text]) {
  require exception.stand_apart(behind) and exception.stand_apart(ahead)

  spec unexcepted = Pattern {
    ..pattern,
    preceding: Neighbors { required: pattern.preceding.required },
    following: Neighbors { required: pattern.following.required },
  }

  claim fits(pattern, behind, ahead)
    == (fits(unexcepted, behind, ahead)
      and (every phrase in pattern.preceding.forbidden { not behind.ends_with(phrase) })
      and every phrase in pattern.following.forbidden {
        not phrase.is_prefix_of(ahead[pattern.heard.size..])
      })
}

// Whether `ahead` is the start of a phrase whose other words may yet arrive.
fn may_become(ahead: [Text], phrase: [Text], has_ended: Bool) -> Bool {
  not has_ended and ahead.size < phrase.size and phrase.starts_with(ahead)
}

fn Neighbors.allow_behind(self, behind: [Text]) -> Bool {
  if @forbidden.any(phrase => exception.is_at_end(behind, phrase)) { return false }
  @required.is_empty() or @required.any(phrase => behind.ends_with(phrase))
}

fn Neighbors.forbid_ahead(self, ahead: [Text]) -> Bool {
  @forbidden.any(phrase => exception.still_to_come(ahead, phrase) == 0)
}

fn Neighbors.standing_ahead(self, ahead: [Text], has_ended: Bool) -> Standing {
  if @forbid_ahead(ahead) { return :ruled_out }
  if @required.is_empty() or @required.any(phrase => ahead.starts_with(phrase)) {
    if not has_ended
        and @forbidden.any(phrase => exception.still_to_come(ahead, phrase) is not none) {
      :possible
    } else {
      :complete
    }
  } else {
    // A required phrase that begins with a forbidden one isn't worth waiting for.
    if @required.any(phrase => may_become(ahead, phrase, has_ended) and not @forbid_ahead(phrase)) {
      :possible
    } else {
      :ruled_out
    }
  }
}

// How a pattern stands at the start of `ahead`, which has the keys that have arrived so far.
pub fn Pattern.standing(self, behind: [Text], ahead: [Text], has_ended: Bool) -> Standing {
  claim if result == :complete { ahead.starts_with(@heard) }
  claim if has_ended { result != :possible }

  // Nearly every pattern fails at its first word, and this test is much quicker than those below.
  if not ahead.is_empty() and ahead[0] != @heard[0] { return :ruled_out }
  if @only_at_start and not behind.is_empty() { return :ruled_out }

  if not ahead.starts_with(@heard) {
    is_open = may_become(ahead, @heard, has_ended)
      and @preceding.allow_behind(behind)
      and @following.standing_ahead([], has_ended) != :ruled_out
    return if is_open { :possible } else { :ruled_out }
  }

  if not @preceding.allow_behind(behind) { return :ruled_out }
  @following.standing_ahead(ahead[@heard.size..], has_ended)
}

// No later words can show that a match was called complete, or was ruled out, too soon.
pub proof fn verdicts_are_final(
  pattern: Pattern,
  behind: [Text],
  ahead: [Text],
  arrived: Size,
  has_ended: Bool,
) {
  require if has_ended { arrived == ahead.size } else { arrived <= ahead.size }

  spec standing = pattern.standing(behind, ahead[..arrived], has_ended)
  claim if standing == :complete { fits(pattern, behind, ahead) }
  claim if standing == :ruled_out { not fits(pattern, behind, ahead) }

  // An exception that was settled by the words so far, or by a required phrase, stays settled.
  spec (size, following) = (pattern.heard.size, pattern.following)
  if size <= ahead.size {
    spec rest = ahead[size..]
    prove every seen in following.required + [ahead[size..max(arrived, size)]] {
      every phrase in following.forbidden {
        due = exception.words_due("", seen, phrase)
        if seen.is_prefix_of(rest) and (due is none or due == 0) {
          exception.words_due("", rest, phrase) == due
        }
      }
    } by {
      if seen.is_prefix_of(rest) { exception.stays_settled("", seen, rest, phrase) }
    }
  }
}

// Nor do later words, or the sentence's end, reopen a match that's complete or ruled out.
pub proof fn standing_is_final(
  pattern: Pattern,
  behind: [Text],
  earlier: [Text],
  ahead: [Text],
  has_ended: Bool,
) {
  require earlier.is_prefix_of(ahead)

  spec standing = pattern.standing(behind, earlier, false)
  claim standing == :possible or pattern.standing(behind, ahead, has_ended) == standing

  spec (size, following) = (pattern.heard.size, pattern.following)
  if size <= ahead.size {
    spec (seen, rest) = (ahead[size..max(earlier.size, size)], ahead[size..])
    prove every phrase in following.forbidden {
      due = exception.words_due("", seen, phrase)
      if due is none or due == 0 { exception.words_due("", rest, phrase) == due }
    } by {
      exception.stays_settled("", seen, rest, phrase)
    }

    prove every required in following.required {
      every phrase in following.forbidden {
        if required.is_prefix_of(rest) and exception.words_due("", required, phrase) == 0 {
          exception.words_due("", rest, phrase) == 0
        }
      }
    }
  }
}

// A match is only left open if it's really in doubt. The sentence could end in a way that it
// fits, and in a way that it doesn't.
pub proof fn doubt_is_real(pattern: Pattern, behind: [Text], ahead: [Text]) {
  require pattern.standing(behind, ahead, false) == :possible

  spec (heard, following) = (pattern.heard, pattern.following)
  claim fits(pattern, behind, ahead)
    or (ahead.is_prefix_of(heard) and fits(pattern, behind, heard))
    or any phrase in following.required {
      ahead.is_prefix_of(heard + phrase) and fits(pattern, behind, heard + phrase)
    }

  claim not fits(pattern, behind, ahead) or any phrase in following.forbidden {
    any said in 0..phrase.size { not fits(pattern, behind, ahead + phrase[said..]) }
  }

  // The ending that doesn't fit is the rest of an exception that has begun.
  if heard.is_prefix_of(ahead) {
    spec rest = ahead[heard.size..]
    if following.forbidden.find_where(phrase => exception.words_due("", rest, phrase) is not none)
          is some(at)
        and exception.words_due("", rest, following.forbidden[at]) is some(due) {
      spec phrase = following.forbidden[at]
      spec said = phrase.size - due
      exception.can_be_finished("", rest, phrase, due)
      prove (ahead + phrase[said..])[heard.size..] == rest + phrase[said..]
      prove not fits(pattern, behind, ahead + phrase[said..])
    }
  }
}

// Positions in a list of patterns. The `winner` is the best complete match, and the `challenger` is
// a possible match that would beat it.
pub data Contest { winner: Size?, challenger: Size? }

// A pattern beats another if it replaces more words, or as many and comes first in the list.
pub spec fn beats(patterns: [Pattern], a: Int, b: Int) -> Bool {
  patterns[a].heard.size > patterns[b].heard.size
    or (patterns[a].heard.size == patterns[b].heard.size and a < b)
}

// Whether `chosen` has this standing and beats all the others that do, or is none if none does.
pub spec fn is_best(
  chosen: Size?,
  standing: Standing,
  patterns: [Pattern],
  behind: [Text],
  ahead: [Text],
  has_ended: Bool,
) -> Bool {
  (if chosen is some(i) {
    i < patterns.size and patterns[i].standing(behind, ahead, has_ended) == standing
  })
    and every other in 0..patterns.size {
      if patterns[other].standing(behind, ahead, has_ended) == standing {
        chosen is some(i) and (i == other or beats(patterns, i, other))
      }
    }
}

fn best(
  standing: Standing,
  patterns: [Pattern],
  behind: [Text],
  ahead: [Text],
  has_ended: Bool,
) -> Size? {
  claim is_best(result, standing, patterns, behind, ahead, has_ended)

  var found: Size? = none
  for i, pattern in patterns {
    if pattern.standing(behind, ahead, has_ended) != standing { continue }
    if found is some(leader) and patterns[leader].heard.size >= pattern.heard.size { continue }
    found = i
  }

  found
}

pub fn contest(patterns: [Pattern], behind: [Text], ahead: [Text], has_ended: Bool) -> Contest {
  claim is_outcome(result, patterns, behind, ahead, has_ended)

  winner = best(:complete, patterns, behind, ahead, has_ended)
  hopeful = best(:possible, patterns, behind, ahead, has_ended)
  if winner is some(w)
      and hopeful is some(h)
      and (patterns[w].heard.size, h) > (patterns[h].heard.size, w) {
    return Contest { winner, challenger: none }
  }

  Contest { winner, challenger: hopeful }
}

// Whether waiting is pointless, since a complete match beats every one that's still possible.
pub spec fn is_decided(
  patterns: [Pattern],
  behind: [Text],
  ahead: [Text],
  has_ended: Bool,
) -> Bool {
  every open in 0..patterns.size {
    if patterns[open].standing(behind, ahead, has_ended) == :possible {
      any done in 0..patterns.size {
        patterns[done].standing(behind, ahead, has_ended) == :complete
          and beats(patterns, done, open)
      }
    }
  }
}

pub spec fn is_outcome(
  outcome: Contest,
  patterns: [Pattern],
  behind: [Text],
  ahead: [Text],
  has_ended: Bool,
) -> Bool {
  is_best(outcome.winner, :complete, patterns, behind, ahead, has_ended)
    and (outcome.challenger is none) == is_decided(patterns, behind, ahead, has_ended)
}
