// Takes a transcript a word at a time, holds words back while a better match is possible, and
// releases them to the screen. The page's rules are the claims on Captioner.
import ./matching { Contest, Pattern }
import ./words { Millis, Word, is_in_order }

// The heard words `from..to` went on screen as `text`, at the time `at`. The other fields say what
// was known then: how many words had `arrived`, and whether the transcript had ended.
pub data Release {
  from: Size,
  to: Size,
  text: Text,
  at: Millis,
  contest: Contest,
  arrived: Size,
  had_ended: Bool,
} where from < to <= arrived

pub type Captioner {
  pub readonly patterns: List<Pattern>,
  pub readonly limit: Millis,
  pub readonly heard: List<Word> = [],
  pub readonly keys: List<Text> = [],
  pub readonly shown: List<Release> = [],
  pub readonly first_held: Size = 0,
  now: Millis = 0,
  has_ended: Bool = false,
}
  // Patterns are matched against `keys`, which only ever has heard words, and no replacements.
  claim @keys.size == @heard.size
  claim every i in 0..@heard.size { @keys[i] == words.key(@heard[i].text) }
  claim is_in_order(@heard) and every word in @heard { word.at <= @now }
  // Every word that isn't held was released once, in its turn.
  claim @first_held <= @heard.size and covers(@shown, @first_held)
  claim every release in @shown { release.at <= @now and release.arrived <= @heard.size }
  claim every release in @shown {
    if release.had_ended { @has_ended and release.arrived == @heard.size }
  }
  // No word was held longer than the limit, and none that's still held has been.
  claim every release in @shown { is_on_time(release, @heard, @limit) }
  claim every i in @first_held..@heard.size { @now <= @heard[i].at + @limit }
  // The longest completed match won, and no word that had arrived by then was overlooked.
  claim every release in @shown {
    release.arrived == @heard.size or release.at <= @heard[release.arrived].at
  }
  claim every release in @shown { has_best_match(release, @patterns, @keys) }
  claim every release in @shown { shows_winner(release, @patterns, @heard) }
  // Only the limit ever stopped the wait for a better one.
  claim every release in @shown {
    release.contest.challenger is none or release.at == @heard[release.from].at + @limit
  }
  // No word was held for a moment after its match was decided, and none that's still held has been.
  claim every i, release in @shown {
    was_in_doubt(
      @patterns,
      @heard[..release.arrived],
      @keys,
      release.from,
      last_time(@shown[..i]),
      release.at,
    )
  }
  claim was_in_doubt(@patterns, @heard, @keys, @first_held, last_time(@shown), @now)
  // A word that has been shown is never changed.
  claim every method { (old @shown).is_prefix_of(@shown) }

// Whether the releases take the first `count` words one after another, with time never going back.
pub spec fn covers(shown: [Release], count: Int) -> Bool {
  if shown.size == 0 { return count == 0 }
  shown[0].from == 0 and shown[shown.size - 1].to == count and every i in 1..shown.size {
    shown[i - 1].to == shown[i].from and shown[i - 1].at <= shown[i].at
  }
}

// Whether a release kept to the limit, and relied on no word that came after it.
pub spec fn is_on_time(release: Release, heard: [Word], limit: Int) -> Bool {
  release.arrived <= heard.size
    and heard[release.arrived - 1].at <= release.at
    and every i in release.from..release.to { release.at <= heard[i].at + limit }
}

pub spec fn last_time(shown: [Release]) -> Int { shown.last()?.at else 0 }

// Whether the word at `from` was waiting for a better match, for all of the time `since..until`.
// Each `count` is a number of words that had arrived for some of that time.
pub spec fn was_in_doubt(
  patterns: [Pattern],
  heard: [Word],
  keys: [Text],
  from: Int,
  since: Int,
  until: Int,
) -> Bool {
  0 <= from and heard.size <= keys.size and every count in from + 1..=heard.size {
    next_time = if count < heard.size { heard[count].at } else { until }
    if max(since, heard[count - 1].at) < next_time {
      not matching.is_decided(patterns, keys[..from], keys[from..count], false)
    }
  }
}

pub spec fn has_best_match(release: Release, patterns: [Pattern], keys: [Text]) -> Bool {
  if release.arrived > keys.size { return false }
  (behind, ahead) = (keys[..release.from], keys[release.from..release.arrived])
  matching.is_outcome(release.contest, patterns, behind, ahead, release.had_ended)
}

// Whether a release shows its winner's replacement, or if it has none, one word as it was heard.
pub spec fn shows_winner(release: Release, patterns: [Pattern], heard: [Word]) -> Bool {
  if release.to > heard.size { return false }
  (first, last) = (heard[release.from], heard[release.to - 1])
  winner =
    release.contest.winner else return release.to == release.from + 1 and release.text == first.text
  winner < patterns.size
    and release.to == release.from + patterns[winner].heard.size
    and release.text == words.punctuated(
      patterns[winner].replacement,
      first.text,
      last.text,
      patterns[winner].apostrophes,
    )
}

// Releases the first held word, with any others that the winner replaces.
fn Captioner.release(edit self, contest: Contest) {
  proved require @first_held < @heard.size
  proved require matching.is_outcome(
    contest,
    @patterns,
    @keys[..@first_held],
    @keys[@first_held..],
    @has_ended,
  )
  proved require contest.challenger is none or @now == @heard[@first_held].at + @limit
  claim @first_held > old @first_held

  from = @first_held
  var to = from + 1, text = @heard[from].text
  if contest.winner is some(winner) {
    pattern = @patterns[winner]
    to = from + pattern.heard.size
    (first, last) = (@heard[from], @heard[to - 1])
    text = words.punctuated(pattern.replacement, first.text, last.text, pattern.apostrophes)
  }

  @shown.push(Release {
    from,
    to,
    text,
    at: @now,
    contest,
    arrived: @heard.size,
    had_ended: @has_ended,
  })

  @first_held = to
}

fn Captioner.contest(self) -> Contest {
  matching.contest(@patterns, @keys[..@first_held], @keys[@first_held..], @has_ended)
}

// Whether any words that are held are waiting for a match that could still win.
spec fn Captioner.holds_only_for_a_match(self) -> Bool {
  @first_held == @heard.size
    or not matching.is_decided(@patterns, @keys[..@first_held], @keys[@first_held..], @has_ended)
}

// Releases words for as long as there's nothing to wait for.
fn Captioner.release_decided(edit self) {
  claim @holds_only_for_a_match() and @first_held >= old @first_held

  while @first_held < @heard.size {
    contest = @contest()
    if contest.challenger is not none { return }
    @release(contest)
  }
}

// Lets time pass with no new word. One that arrives just as the limit is reached is still in time.
fn Captioner.wait_until(edit self, time: Millis) {
  proved require @now <= time and not @has_ended and @holds_only_for_a_match()
  claim @now == time

  while @first_held < @heard.size and time - @heard[@first_held].at > @limit {
    decreases @heard.size - @first_held

    @hold_until(@heard[@first_held].at + @limit)
    @release(@contest())
    @release_decided()
  }

  @hold_until(time)
}

// The clock only moves on while what's held is waiting for a match, and is within the limit.
fn Captioner.hold_until(edit self, time: Millis) {
  proved require @now <= time and not @has_ended and @holds_only_for_a_match()
  proved require @first_held == @heard.size or time <= @heard[@first_held].at + @limit

  @now = time
}

fn Captioner.hear(edit self, word: Word) {
  proved require @now <= word.at and not @has_ended and @holds_only_for_a_match()
  claim @heard == old @heard + [word] and @now == word.at
  claim @holds_only_for_a_match()

  @wait_until(word.at)
  @keys.push(words.key(word.text))
  @heard.push(word)
  @release_decided()
}

fn Captioner.finish(edit self) {
  @has_ended = true
  @release_decided()
}

// Feeds a whole transcript to a new captioner. Its last word ends it, so nothing waits after that.
pub fn replay(patterns: [Pattern], limit: Millis, transcript: [Word]) -> Captioner {
  proved require is_in_order(transcript)
  claim result.patterns == patterns and result.limit == limit and result.heard == transcript

  // No word is lost, or left waiting.
  claim covers(result.shown, transcript.size)
  claim terminates
  claim never panics

  var captioner = Captioner { patterns, limit }
  for at, word in transcript {
    // Between words, nothing is held but for a match, which is what lets the clock move on.
    invariant captioner.heard == transcript[..at] and captioner.holds_only_for_a_match()

    captioner.hear(word)
  }

  captioner.finish()
  captioner
}

// However short the limit, no word is replaced where the whole transcript doesn't fit the pattern.
// And a better match that does fit is only ever lost by waiting for it as long as the limit allows.
pub proof fn haste_does_no_harm(captioner: Captioner, index: Size) {
  require index < captioner.shown.size

  spec release = captioner.shown[index]
  spec behind = captioner.keys[..release.from]
  spec ahead = captioner.keys[release.from..]
  claim if release.contest.winner is some(winner) {
    matching.fits(captioner.patterns[winner], behind, ahead)
  }

  claim every i in 0..captioner.patterns.size {
    if matching.fits(captioner.patterns[i], behind, ahead)
        and release.at < captioner.heard[release.from].at + captioner.limit {
      release.contest.winner is some(winner)
        and (winner == i or matching.beats(captioner.patterns, winner, i))
    }
  }

  // What was known at the time agrees with the whole transcript.
  spec arrived = release.arrived - release.from
  prove every pattern in captioner.patterns {
    match pattern.standing(behind, ahead[..arrived], release.had_ended) {
      :complete => matching.fits(pattern, behind, ahead)
      :ruled_out => not matching.fits(pattern, behind, ahead)
      :possible => true
    }
  } by {
    matching.verdicts_are_final(pattern, behind, ahead, arrived, release.had_ended)
  }
}
