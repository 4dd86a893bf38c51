// Takes a transcript a word at a time, holds words back while a better match is possible or their
// comma may go, and releases them to the screen. The page's rules are the claims on Captioner,
// whose terms are defined in captioner_spec.stet.
import ./capitals
import ./comma
import ./leftovers { Leftovers, Progress }
import ./matching { Contest, Pattern }
import ./punctuation
import ./release { Release, can_release, has_words, match_size, wording }
import ./replacements { NamedMarks }
import ./sentences
import ./words { Millis, Word, is_in_order }

part captioner_spec, captioner_theorems

pub type Captioner {
  pub readonly patterns: List<Pattern>,
  pub readonly limit: Millis,
  pub readonly heard: List<Word> = [],
  pub readonly keys: List<Text> = [],
  pub readonly shown: List<Release> = [],
  pub readonly first_held: Size = 0,
  now: Millis = 0,
  // These are about the latest sentence, which has any words that are held.
  sentence_start: Size = 0,
  has_ended: Bool = false,
  // The position of the last release that wasn't a removal.
  last_with_words: Size? = none,
}
  // Patterns are matched against `keys`, which only ever has heard words, and no replacements.
  claim @keys.size == @heard.size
  claim every i in 0..@heard.size { @keys[i] == words.key(@heard[i].text) }
  claim is_in_order(@heard) and every word in @heard { word.at <= @now }
  // Every word that isn't held was released once, in its turn.
  claim @first_held <= @heard.size and covers(@shown, @first_held)
  claim every release in @shown { release.at <= @now and release.arrived <= @heard.size }
  // No match or condition saw a word of another sentence.
  claim @sentence_start <= @first_held
    and sentences.are_in_one(@heard, @sentence_start, @heard.size)
  claim every release in @shown {
    sentences.are_in_one(@heard, release.sentence_start, release.arrived)
  }
  // A sentence was taken to have ended only once that had been heard, or the transcript was over.
  claim every release in @shown {
    if release.had_ended and not @heard[release.arrived - 1].ends_sentence {
      if release.arrived < @heard.size {
        @heard[release.arrived].interrupts and @heard[release.arrived].at == release.at
      } else {
        @has_ended and release.at == @now
      }
    }
  }
  // No word was held after its sentence's last word came.
  claim every release in @shown {
    if @heard[release.arrived - 1].ends_sentence { release.at == @heard[release.arrived - 1].at }
  }
  claim if @heard.last() is some(last) and last.ends_sentence {
    @has_ended and (@first_held == @heard.size or @now == last.at)
  }
  // No word was held longer than the limit, and none that's still held has been.
  claim every release in @shown { is_on_time(release, @heard, @limit) }
  claim every i in @first_held..@heard.size { @now <= @heard[i].at + @limit }
  // The longest completed match won, and no word that had arrived by then was overlooked.
  claim every release in @shown {
    release.arrived == @heard.size or release.at <= @heard[release.arrived].at
  }
  claim every release in @shown { has_best_match(release, @patterns, @keys) }
  claim every i, release in @shown { shows_winner(release, @shown[..i], @patterns, @heard) }
  claim every i, release in @shown { leaves_marks(release, @shown[..i], @heard) }
  claim every i, release in @shown { adds_ending(release, @shown[..i], @heard) }
  // A word on screen gains nothing but a removal's ending marks, closing brackets and closing
  // quotes.
  claim every release in @shown {
    every char in release.gained { leftovers.may_be_gained(char) }
  }
  claim @last_with_words == @shown.find_last_where(has_words)
  claim if @last_with_words is some(at) { at < @shown.size and @shown[at].to <= @first_held }
  // A word that no clause took was shown just as it was heard, unless it followed a removal or
  // lost its comma to one.
  claim every i, release in @shown {
    if release.contest.winner is none and (i == 0 or has_words(@shown[i - 1])) {
      release.text == less_comma(release, @heard[release.from].text)
    }
  }
  // A comma went only with a removal just after it that takes commas, and only the limit ever kept
  // one there. The words that are still to be released can't make the last release wrong.
  claim every i in 1..@shown.size {
    treats_comma(@shown[i - 1], @shown[i], @patterns, @heard, @limit)
  }
  claim if @shown.last() is some(last) {
    (behind, ahead) = (@keys[@sentence_start..@first_held], @keys[@first_held..])
    if last.lost_comma {
      had_comma(last, @patterns, @heard)
        and @sentence_start < @first_held
        and comma.is_taken(@patterns, behind, ahead, @has_ended)
    } else if had_comma(last, @patterns, @heard) and last.at < @heard[last.from].at + @limit {
      @sentence_start == @first_held or comma.fate(@patterns, behind, ahead, @has_ended) == :stays
    }
  }
  // Only the limit ever stopped the wait for a better match.
  claim every release in @shown {
    release.contest.challenger is none or release.at == @heard[release.from].at + @limit
  }
  // No word was held for a moment after its match and its comma were decided, and none that's still
  // held has been.
  claim every i, release in @shown {
    was_in_doubt(
      @patterns,
      @heard[..release.arrived],
      @keys,
      release.sentence_start,
      release.from,
      last_time(@shown[..i]),
      release.at,
    )
  }
  claim was_in_doubt(
    @patterns,
    @heard,
    @keys,
    @sentence_start,
    @first_held,
    last_time(@shown),
    @now,
  )
  // A word that has been shown is never changed.
  claim every method { (old @shown).is_prefix_of(@shown) }

// The pattern that the held words are waiting for, if any. The contest is the first one's.
pub fn awaited(
  patterns: [Pattern],
  contest: Contest,
  keys: [Text],
  held: [Word],
  has_ended: Bool,
) -> Size? {
  proved require can_release(patterns, contest.winner, held) and held.size <= keys.size
  spec from = keys.size - held.size
  claim if matching.is_outcome(contest, patterns, keys[..from], keys[from..], has_ended) {
    (result is not none) == is_in_doubt(patterns, keys, held, has_ended)
  }

  if contest.challenger is not none { return contest.challenger }
  :in_doubt(taker) =
    comma.fate_after(patterns, contest.winner, keys, held, has_ended) else return none
  taker
}

// Releases the first held word, with any others that the winner replaces.
fn Captioner.release(edit self, contest: Contest) {
  proved require @first_held < @heard.size
  proved require matching.is_outcome(
    contest,
    @patterns,
    @keys[@sentence_start..@first_held],
    @keys[@first_held..],
    @has_ended,
  )
  proved require contest.challenger is none or @now == @heard[@first_held].at + @limit
  proved require @now == @heard[@first_held].at + @limit
    or comma.fate_after(
      @patterns,
      contest.winner,
      @keys[@sentence_start..],
      @heard[@first_held..],
      @has_ended,
    ) is not :in_doubt(_)
  claim @first_held > old @first_held
  claim @is_sure_of_comma()
    or (old comma.fate_after(
      @patterns,
      contest.winner,
      @keys[@sentence_start..],
      @heard[@first_held..],
      @has_ended,
    ) is :in_doubt(_)
      and @first_held < @heard.size
      and @now == @heard[@first_held].at + @limit)

  from = @first_held
  to = from + match_size(@patterns, contest.winner)
  lost_comma = @loses_comma(contest.winner, to)
  var text = wording(@patterns, contest.winner, @heard[from..])
  var left = Leftovers.empty()
  if text.is_empty() {
    left = @progress().left_by_removal(to)
  } else {
    text = @progress().pass_on_to(text)
    if lost_comma { text = comma.without_comma(text) }
    @last_with_words = @shown.size
  }

  @shown.push(Release {
    from,
    to,
    text,
    gained: left.gained,
    waiting: left.waiting,
    lost_comma,
    at: @now,
    contest,
    sentence_start: @sentence_start,
    arrived: @heard.size,
    had_ended: @has_ended,
  })

  @first_held = to
}

// A comma that's still in doubt at the limit stays, since the words after it may yet be shown. But
// if they came at the same instant, their time is up too, and their best match so far is final.
fn Captioner.loses_comma(self, winner: Size?, to: Size) -> Bool {
  proved require can_release(@patterns, winner, @heard[@first_held..])
  proved require to == @first_held + match_size(@patterns, winner)

  held = @heard[@first_held..]
  match comma.fate_after(@patterns, winner, @keys[@sentence_start..], held, @has_ended) {
    :stays => false
    :goes => true
    :in_doubt(_) => @heard.get(to)?.at == held[0].at
      and comma.is_taken(@patterns, @keys[@sentence_start..to], @keys[to..], @has_ended)
  }
}

fn Captioner.progress(self) -> Progress {
  Progress {
    heard: @heard,
    from: @first_held,
    sentence_start: @sentence_start,
    shown: @shown,
    last_with_words: @last_with_words,
  }
}

fn Captioner.contest(self) -> Contest {
  matching.contest(@patterns, @keys[@sentence_start..@first_held], @keys[@first_held..], @has_ended)
}

// Whether any held words are waiting for a match that could still win, or could take their comma.
spec fn Captioner.holds_only_for_a_match(self) -> Bool {
  @first_held == @heard.size
    or is_in_doubt(@patterns, @keys[@sentence_start..], @heard[@first_held..], @has_ended)
}

// Whether no word to come could stop a removal that has already taken its comma.
spec fn Captioner.is_sure_of_comma(self) -> Bool {
  if @shown.last() is some(last) and last.lost_comma {
    comma.fate(@patterns, @keys[@sentence_start..@first_held], @keys[@first_held..], @has_ended)
      == :goes
  } else {
    true
  }
}

// How things stand between two words.
spec fn Captioner.is_listening(self) -> Bool {
  @holds_only_for_a_match()
    and if @has_ended {
      @first_held == @heard.size and @heard.last()?.ends_sentence == true
    }
}

// Releases words for as long as there's nothing to wait for.
fn Captioner.release_decided(edit self) {
  claim @holds_only_for_a_match() and @first_held >= old @first_held
  claim if @has_ended { @first_held == @heard.size }
  claim @is_sure_of_comma() or (@first_held == old @first_held and not old @is_sure_of_comma())

  while @first_held < @heard.size {
    contest = @contest()
    (keys, held) = (@keys[@sentence_start..], @heard[@first_held..])
    if awaited(@patterns, contest, keys, held, @has_ended) is not none { return }
    @release(contest)
  }
}

// Lets time pass with no new word. One that arrives just as the limit is reached is still in time.
fn Captioner.wait_until(edit self, time: Millis) {
  proved require @now <= time and @is_listening() and @is_sure_of_comma()
  claim @now == time and @is_sure_of_comma()

  while @first_held < @heard.size and time - @heard[@first_held].at > @limit {
    decreases @heard.size - @first_held
    invariant @is_sure_of_comma()
      or (@first_held < @heard.size and time - @heard[@first_held].at > @limit)

    @hold_until(@heard[@first_held].at + @limit)
    @release(@contest())
    @release_decided()
  }

  @hold_until(time)
}

// The clock only moves on while what's held is waiting for a match, and is within the limit.
fn Captioner.hold_until(edit self, time: Millis) {
  proved require @now <= time and @is_listening()
  proved require @first_held == @heard.size or time <= @heard[@first_held].at + @limit

  @now = time
}

fn Captioner.hear(edit self, word: Word) {
  proved require @now <= word.at and @is_listening() and @is_sure_of_comma()
  claim @heard == old @heard + [word] and @now == word.at
  claim @is_listening() and @is_sure_of_comma()

  @wait_until(word.at)
  if word.interrupts { @end_sentence() }
  @add(word)
  @release_decided()
}

// Adds a word to the latest sentence, or begins the next with it.
fn Captioner.add(edit self, word: Word) {
  proved require @now == word.at and @is_sure_of_comma()
  proved require if @has_ended {
    @first_held == @heard.size and (word.interrupts or @heard.last()?.ends_sentence == true)
  } else {
    not word.interrupts
  }

  claim @heard == old @heard + [word] and @has_ended == word.ends_sentence
  claim @is_sure_of_comma()

  spec (behind, earlier) = (@keys[@sentence_start..@first_held], @keys[@first_held..])
  if @has_ended { @sentence_start = @heard.size }
  @has_ended = word.ends_sentence
  @keys.push(words.key(word.text))
  @heard.push(word)
  proof comma.fate_is_final(@patterns, behind, earlier, @keys[@first_held..], @has_ended)
}

fn Captioner.end_sentence(edit self) {
  proved require @is_sure_of_comma()
  claim @has_ended and @first_held == @heard.size and @is_sure_of_comma()

  spec (behind, ahead) = (@keys[@sentence_start..@first_held], @keys[@first_held..])
  proof comma.fate_is_final(@patterns, behind, ahead, ahead, true)
  @has_ended = true
  @release_decided()
}

// Feeds a whole transcript to a new captioner. Its last word ends it, so nothing waits after that.
pub fn replay(patterns: [Pattern], limit: Millis, transcript: [Word]) -> Captioner {
  proved require is_in_order(transcript)
  claim result.patterns == patterns and result.limit == limit and result.heard == transcript

  // No word is lost, or left waiting.
  claim covers(result.shown, transcript.size)
  claim terminates
  claim never panics

  var captioner = Captioner { patterns, limit }
  for at, word in transcript {
    // Between words, nothing is held but for a match, which is what lets the clock move on.
    invariant captioner.heard == transcript[..at] and captioner.is_listening()

    captioner.hear(word)
  }

  captioner.end_sentence()
  captioner
}
