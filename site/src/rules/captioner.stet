// Takes a transcript a word at a time, holds words back while a better match is possible or their
// comma may go, and releases them to the screen. The page's rules are the claims on Captioner.
import ./capitals
import ./comma { Fate }
import ./leftovers { Leftovers, Progress }
import ./matching { Contest, Pattern }
import ./punctuation
import ./release { Release, has_words }
import ./replacements { NamedMarks }
import ./sentences
import ./words { Millis, Word, is_in_order }

pub type Captioner {
  pub readonly patterns: List<Pattern>,
  pub readonly limit: Millis,
  pub readonly heard: List<Word> = [],
  pub readonly keys: List<Text> = [],
  pub readonly shown: List<Release> = [],
  pub readonly first_held: Size = 0,
  now: Millis = 0,
  // These are about the latest sentence, which has any words that are held.
  sentence_start: Size = 0,
  has_ended: Bool = false,
  // The position of the last release that wasn't a removal.
  last_with_words: Size? = none,
}
  // Patterns are matched against `keys`, which only ever has heard words, and no replacements.
  claim @keys.size == @heard.size
  claim every i in 0..@heard.size { @keys[i] == words.key(@heard[i].text) }
  claim is_in_order(@heard) and every word in @heard { word.at <= @now }
  // Every word that isn't held was released once, in its turn.
  claim @first_held <= @heard.size and covers(@shown, @first_held)
  claim every release in @shown { release.at <= @now and release.arrived <= @heard.size }
  // No match or condition saw a word of another sentence.
  claim @sentence_start <= @first_held
    and sentences.are_in_one(@heard, @sentence_start, @heard.size)
  claim every release in @shown {
    sentences.are_in_one(@heard, release.sentence_start, release.arrived)
  }
  // A sentence was taken to have ended only once that had been heard, or the transcript was over.
  claim every release in @shown {
    if release.had_ended and not @heard[release.arrived - 1].ends_sentence {
      if release.arrived < @heard.size {
        @heard[release.arrived].interrupts and @heard[release.arrived].at == release.at
      } else {
        @has_ended and release.at == @now
      }
    }
  }
  // No word was held after its sentence's last word came.
  claim every release in @shown {
    if @heard[release.arrived - 1].ends_sentence { release.at == @heard[release.arrived - 1].at }
  }
  claim if @heard.last() is some(last) and last.ends_sentence {
    @has_ended and (@first_held == @heard.size or @now == last.at)
  }
  // No word was held longer than the limit, and none that's still held has been.
  claim every release in @shown { is_on_time(release, @heard, @limit) }
  claim every i in @first_held..@heard.size { @now <= @heard[i].at + @limit }
  // The longest completed match won, and no word that had arrived by then was overlooked.
  claim every release in @shown {
    release.arrived == @heard.size or release.at <= @heard[release.arrived].at
  }
  claim every release in @shown { has_best_match(release, @patterns, @keys) }
  claim every i, release in @shown { shows_winner(release, @shown[..i], @patterns, @heard) }
  claim every i, release in @shown { leaves_marks(release, @shown[..i], @heard) }
  claim every i, release in @shown { adds_ending(release, @shown[..i], @heard) }
  // A word on screen gains nothing but a removal's ending marks, closing brackets and closing
  // quotes.
  claim every release in @shown {
    every char in release.gained { leftovers.may_be_gained(char) }
  }
  claim @last_with_words == @shown.find_last_where(has_words)
  claim if @last_with_words is some(at) { at < @shown.size and @shown[at].to <= @first_held }
  // A word that no clause took was shown just as it was heard, unless it followed a removal or
  // lost its comma to one.
  claim every i, release in @shown {
    if release.contest.winner is none and (i == 0 or has_words(@shown[i - 1])) {
      release.text == less_comma(release, @heard[release.from].text)
    }
  }
  // A comma went only with a removal just after it that takes commas, and only the limit ever kept
  // one there. The words that are still to be released can't make the last release wrong.
  claim every i in 1..@shown.size {
    treats_comma(@shown[i - 1], @shown[i], @patterns, @heard, @limit)
  }
  claim if @shown.last() is some(last) {
    (behind, ahead) = (@keys[@sentence_start..@first_held], @keys[@first_held..])
    if last.lost_comma {
      had_comma(last, @patterns, @heard)
        and @sentence_start < @first_held
        and comma.is_taken(@patterns, behind, ahead, @has_ended)
    } else if had_comma(last, @patterns, @heard) and last.at < @heard[last.from].at + @limit {
      @sentence_start == @first_held or comma.fate(@patterns, behind, ahead, @has_ended) == :stays
    }
  }
  // Only the limit ever stopped the wait for a better match.
  claim every release in @shown {
    release.contest.challenger is none or release.at == @heard[release.from].at + @limit
  }
  // No word was held for a moment after its match and its comma were decided, and none that's still
  // held has been.
  claim every i, release in @shown {
    was_in_doubt(
      @patterns,
      @heard[..release.arrived],
      @keys,
      release.sentence_start,
      release.from,
      last_time(@shown[..i]),
      release.at,
    )
  }
  claim was_in_doubt(
    @patterns,
    @heard,
    @keys,
    @sentence_start,
    @first_held,
    last_time(@shown),
    @now,
  )
  // A word that has been shown is never changed.
  claim every method { (old @shown).is_prefix_of(@shown) }

// Whether the releases take the first `count` words one after another, with time never going back.
pub spec fn covers(shown: [Release], count: Int) -> Bool {
  if shown.size == 0 { return count == 0 }
  shown[0].from == 0 and shown[shown.size - 1].to == count and every i in 1..shown.size {
    shown[i - 1].to == shown[i].from and shown[i - 1].at <= shown[i].at
  }
}

// Whether a release kept to the limit, and relied on no word that came after it.
pub spec fn is_on_time(release: Release, heard: [Word], limit: Int) -> Bool {
  release.arrived <= heard.size
    and heard[release.arrived - 1].at <= release.at
    and every i in release.from..release.to { release.at <= heard[i].at + limit }
}

pub spec fn last_time(shown: [Release]) -> Int { shown.last()?.at else 0 }

// Whether the word at `from` was waiting for a better match, or to see if its comma would go, for
// all of the time `since..until`.
// Each `count` is a number of words that had arrived for some of that time.
pub spec fn was_in_doubt(
  patterns: [Pattern],
  heard: [Word],
  keys: [Text],
  sentence_start: Int,
  from: Int,
  since: Int,
  until: Int,
) -> Bool {
  0 <= sentence_start <= from and heard.size <= keys.size and every count in from + 1..=heard.size {
    next_time = if count < heard.size { heard[count].at } else { until }
    if max(since, heard[count - 1].at) < next_time {
      is_in_doubt(patterns, keys[sentence_start..count], heard[from..count], false)
    }
  }
}

// `keys` has a sentence so far, which ends with the words that are `held`.
pub spec fn is_in_doubt(patterns: [Pattern], keys: [Text], held: [Word], has_ended: Bool) -> Bool {
  opaque

  (behind, ahead) = (keys[..keys.size - held.size], keys[keys.size - held.size..])
  winner = matching.contest(patterns, behind, ahead, has_ended).winner
  not matching.is_decided(patterns, behind, ahead, has_ended)
    or comma_fate(patterns, winner, keys, held, has_ended) is :in_doubt(_)
}

pub spec fn has_best_match(release: Release, patterns: [Pattern], keys: [Text]) -> Bool {
  if release.arrived > keys.size { return false }
  (behind, ahead) =
    (keys[release.sentence_start..release.from], keys[release.from..release.arrived])
  matching.is_outcome(release.contest, patterns, behind, ahead, release.had_ended)
}

// Whether a release shows its winner's replacement, or if it has none, one word as it was heard.
// Either way, it has what the words before it have left for it.
pub spec fn shows_winner(
  release: Release,
  earlier: [Release],
  patterns: [Pattern],
  heard: [Word],
) -> Bool {
  if release.to > heard.size { return false }
  (first, last) = (heard[release.from], heard[release.to - 1])
  winner = release.contest.winner
    else return release.to == release.from + 1 and shows(release, first.text, earlier, heard)
  if winner >= patterns.size { return false }
  pattern = patterns[winner]
  release.to == release.from + pattern.heard.size
    and shows(
      release,
      replacements.punctuated(pattern.replacement, first.text, last.text, NamedMarks {
        ..pattern.named,
        stop: pattern.named.stop and last.has_abbreviation_stop,
      }),
      earlier,
      heard,
    )
}

spec fn less_comma(release: Release, text: Text) -> Text {
  if release.lost_comma { comma.without_comma(text) } else { text }
}

// A sentence's first word shown has the capital of its first word heard, and any word has the
// speaker's dash and the opening marks of those that were removed just before it.
spec fn shows(release: Release, own: Text, earlier: [Release], heard: [Word]) -> Bool {
  if own.is_empty() { return release.text.is_empty() }
  removed_from = earlier.find_last_where(has_words).map(at => earlier[at].to) else 0
  is_first = removed_from <= release.sentence_start
  has_capital = is_first and capitals.begins_with_capital(heard[release.sentence_start].text)
  removed_from <= release.from
    and release.text == less_comma(
      release,
      leftovers.with_dash_from(
        heard[removed_from..release.from],
        leftovers.after_marks(
          leftovers.waiting_marks(earlier),
          if has_capital { capitals.capitalized(own) } else { own },
        ),
      ),
    )
}

// Whether a release removes the end of a sentence whose last word shown can take its ending marks.
spec fn is_due_ending(release: Release, earlier: [Release], heard: [Word]) -> Bool {
  release.to <= heard.size
    and release.text.is_empty()
    and heard[release.to - 1].ends_sentence
    and earlier.find_last_where(has_words) is some(at)
    and earlier[at].to > release.sentence_start
    and leftovers.can_take_ending(earlier[at].text)
}

// Whether a release adds ending marks just where they're due, and just those that were heard.
pub spec fn adds_ending(release: Release, earlier: [Release], heard: [Word]) -> Bool {
  added = release.gained.filter(punctuation.is_ending_mark)
  if not is_due_ending(release, earlier, heard) { return added.is_empty() }
  added == sentences.ending_marks(heard[release.to - 1])
}

// Whether only a removal leaves marks, and adds them only if there's a word on screen to take them.
pub spec fn leaves_marks(release: Release, earlier: [Release], heard: [Word]) -> Bool {
  if release.to > heard.size { return false }
  if has_words(release) {
    return release.waiting.is_empty() and release.gained.is_empty()
  }

  removed = heard[release.from..release.to]
  left = leftovers.left_by(
    removed,
    leftovers.waiting_marks(earlier),
    is_due_ending(release, earlier, heard),
  )
  release.waiting == left.waiting
    and if earlier.find_last_where(has_words) is none {
      release.gained.is_empty()
    } else {
      release.gained == left.gained
    }
}

spec fn had_comma(release: Release, patterns: [Pattern], heard: [Word]) -> Bool {
  release.to <= heard.size
    and can_release(patterns, release.contest.winner, heard[release.from..release.to])
    and has_comma_to_lose(patterns, release.contest.winner, heard[release.from..release.to])
}

// Whether a release lost its comma just where the next one takes it, or else was held to its limit.
pub spec fn treats_comma(
  release: Release,
  next: Release,
  patterns: [Pattern],
  heard: [Word],
  limit: Int,
) -> Bool {
  is_due = had_comma(release, patterns, heard)
    and next.sentence_start < next.from
    and next.contest.winner is some(winner)
    and winner < patterns.size
    and patterns[winner].takes_comma
  if is_due {
    release.lost_comma or release.at >= heard[release.from].at + limit
  } else {
    not release.lost_comma
  }
}

// Whether the words are held that this winner replaces, or if there's none, at least one is.
pub spec fn can_release(patterns: [Pattern], winner: Size?, held: [Word]) -> Bool {
  if winner is some(at) {
    at < patterns.size and patterns[at].heard.size <= held.size
  } else {
    held.size > 0
  }
}

// How many of the held words are released together.
fn match_size(patterns: [Pattern], winner: Size?) -> Size {
  proved require if winner is some(at) { at < patterns.size }

  if winner is some(at) { patterns[at].heard.size } else { 1 }
}

// The winner's replacement for the first held words, or if there's none, the first as it was heard.
fn wording(patterns: [Pattern], winner: Size?, held: [Word]) -> Text {
  proved require can_release(patterns, winner, held)

  pattern = patterns[winner else return held[0].text]
  last = held[pattern.heard.size - 1]
  replacements.punctuated(
    pattern.replacement,
    held[0].text,
    last.text,
    pattern.named.replaceable(last),
  )
}

// Whether the first held words would end in a comma that was heard. If the heard marks add nothing
// to a replacement, then it's a removal, or its comma was typed.
fn has_comma_to_lose(patterns: [Pattern], winner: Size?, held: [Word]) -> Bool {
  proved require can_release(patterns, winner, held)

  last = held[match_size(patterns, winner) - 1].text
  if comma.without_comma(last) == last { return false }
  pattern = patterns[winner else return true]
  unclosed = replacements.punctuated(pattern.replacement, held[0].text, "", pattern.named)
  wording(patterns, winner, held) != unclosed
}

// What's to become of any comma after the first held words. `keys` has their sentence so far.
fn comma_fate(
  patterns: [Pattern],
  winner: Size?,
  keys: [Text],
  held: [Word],
  has_ended: Bool,
) -> Fate {
  proved require can_release(patterns, winner, held) and held.size <= keys.size

  size = match_size(patterns, winner)
  if not has_comma_to_lose(patterns, winner, held[..size]) { return :stays }
  to = keys.size - held.size + size
  comma.fate(patterns, keys[..to], keys[to..], has_ended)
}

// The pattern that the held words are waiting for, if any. The contest is the first one's.
pub fn awaited(
  patterns: [Pattern],
  contest: Contest,
  keys: [Text],
  held: [Word],
  has_ended: Bool,
) -> Size? {
  proved require can_release(patterns, contest.winner, held) and held.size <= keys.size
  spec from = keys.size - held.size
  claim if matching.is_outcome(contest, patterns, keys[..from], keys[from..], has_ended) {
    (result is not none) == is_in_doubt(patterns, keys, held, has_ended)
  }

  if contest.challenger is not none { return contest.challenger }
  :in_doubt(taker) = comma_fate(patterns, contest.winner, keys, held, has_ended) else return none
  taker
}

// Releases the first held word, with any others that the winner replaces.
fn Captioner.release(edit self, contest: Contest) {
  proved require @first_held < @heard.size
  proved require matching.is_outcome(
    contest,
    @patterns,
    @keys[@sentence_start..@first_held],
    @keys[@first_held..],
    @has_ended,
  )
  proved require contest.challenger is none or @now == @heard[@first_held].at + @limit
  proved require @now == @heard[@first_held].at + @limit
    or comma_fate(
      @patterns,
      contest.winner,
      @keys[@sentence_start..],
      @heard[@first_held..],
      @has_ended,
    ) is not :in_doubt(_)
  claim @first_held > old @first_held
  claim @is_sure_of_comma()
    or (old comma_fate(
      @patterns,
      contest.winner,
      @keys[@sentence_start..],
      @heard[@first_held..],
      @has_ended,
    ) is :in_doubt(_)
      and @first_held < @heard.size
      and @now == @heard[@first_held].at + @limit)

  from = @first_held
  to = from + match_size(@patterns, contest.winner)
  lost_comma = @loses_comma(contest.winner, to)
  var text = wording(@patterns, contest.winner, @heard[from..])
  var left = Leftovers.empty()
  if text.is_empty() {
    left = @progress().left_by_removal(to)
  } else {
    text = @progress().pass_on_to(text)
    if lost_comma { text = comma.without_comma(text) }
    @last_with_words = @shown.size
  }

  @shown.push(Release {
    from,
    to,
    text,
    gained: left.gained,
    waiting: left.waiting,
    lost_comma,
    at: @now,
    contest,
    sentence_start: @sentence_start,
    arrived: @heard.size,
    had_ended: @has_ended,
  })

  @first_held = to
}

// A comma that's still in doubt at the limit stays, since the words after it may yet be shown. But
// if they came at the same instant, their time is up too, and their best match so far is final.
fn Captioner.loses_comma(self, winner: Size?, to: Size) -> Bool {
  proved require can_release(@patterns, winner, @heard[@first_held..])
  proved require to == @first_held + match_size(@patterns, winner)

  held = @heard[@first_held..]
  match comma_fate(@patterns, winner, @keys[@sentence_start..], held, @has_ended) {
    :stays => false
    :goes => true
    :in_doubt(_) => @heard.get(to)?.at == held[0].at
      and comma.is_taken(@patterns, @keys[@sentence_start..to], @keys[to..], @has_ended)
  }
}

fn Captioner.progress(self) -> Progress {
  Progress {
    heard: @heard,
    from: @first_held,
    sentence_start: @sentence_start,
    shown: @shown,
    last_with_words: @last_with_words,
  }
}

fn Captioner.contest(self) -> Contest {
  matching.contest(@patterns, @keys[@sentence_start..@first_held], @keys[@first_held..], @has_ended)
}

// Whether any held words are waiting for a match that could still win, or could take their comma.
spec fn Captioner.holds_only_for_a_match(self) -> Bool {
  @first_held == @heard.size
    or is_in_doubt(@patterns, @keys[@sentence_start..], @heard[@first_held..], @has_ended)
}

// Whether no word to come could stop a removal that has already taken its comma.
spec fn Captioner.is_sure_of_comma(self) -> Bool {
  if @shown.last() is some(last) and last.lost_comma {
    comma.fate(@patterns, @keys[@sentence_start..@first_held], @keys[@first_held..], @has_ended)
      == :goes
  } else {
    true
  }
}

// How things stand between two words.
spec fn Captioner.is_listening(self) -> Bool {
  @holds_only_for_a_match()
    and if @has_ended {
      @first_held == @heard.size and @heard.last()?.ends_sentence == true
    }
}

// Releases words for as long as there's nothing to wait for.
fn Captioner.release_decided(edit self) {
  claim @holds_only_for_a_match() and @first_held >= old @first_held
  claim if @has_ended { @first_held == @heard.size }
  claim @is_sure_of_comma() or (@first_held == old @first_held and not old @is_sure_of_comma())

  while @first_held < @heard.size {
    contest = @contest()
    (keys, held) = (@keys[@sentence_start..], @heard[@first_held..])
    if awaited(@patterns, contest, keys, held, @has_ended) is not none { return }
    @release(contest)
  }
}

// Lets time pass with no new word. One that arrives just as the limit is reached is still in time.
fn Captioner.wait_until(edit self, time: Millis) {
  proved require @now <= time and @is_listening() and @is_sure_of_comma()
  claim @now == time and @is_sure_of_comma()

  while @first_held < @heard.size and time - @heard[@first_held].at > @limit {
    decreases @heard.size - @first_held
    invariant @is_sure_of_comma()
      or (@first_held < @heard.size and time - @heard[@first_held].at > @limit)

    @hold_until(@heard[@first_held].at + @limit)
    @release(@contest())
    @release_decided()
  }

  @hold_until(time)
}

// The clock only moves on while what's held is waiting for a match, and is within the limit.
fn Captioner.hold_until(edit self, time: Millis) {
  proved require @now <= time and @is_listening()
  proved require @first_held == @heard.size or time <= @heard[@first_held].at + @limit

  @now = time
}

fn Captioner.hear(edit self, word: Word) {
  proved require @now <= word.at and @is_listening() and @is_sure_of_comma()
  claim @heard == old @heard + [word] and @now == word.at
  claim @is_listening() and @is_sure_of_comma()

  @wait_until(word.at)
  if word.interrupts { @end_sentence() }
  @add(word)
  @release_decided()
}

// Adds a word to the latest sentence, or begins the next with it.
fn Captioner.add(edit self, word: Word) {
  proved require @now == word.at and @is_sure_of_comma()
  proved require if @has_ended {
    @first_held == @heard.size and (word.interrupts or @heard.last()?.ends_sentence == true)
  } else {
    not word.interrupts
  }

  claim @heard == old @heard + [word] and @has_ended == word.ends_sentence
  claim @is_sure_of_comma()

  spec (behind, earlier) = (@keys[@sentence_start..@first_held], @keys[@first_held..])
  if @has_ended { @sentence_start = @heard.size }
  @has_ended = word.ends_sentence
  @keys.push(words.key(word.text))
  @heard.push(word)
  proof comma.fate_is_final(@patterns, behind, earlier, @keys[@first_held..], @has_ended)
}

fn Captioner.end_sentence(edit self) {
  proved require @is_sure_of_comma()
  claim @has_ended and @first_held == @heard.size and @is_sure_of_comma()

  spec (behind, ahead) = (@keys[@sentence_start..@first_held], @keys[@first_held..])
  proof comma.fate_is_final(@patterns, behind, ahead, ahead, true)
  @has_ended = true
  @release_decided()
}

// Feeds a whole transcript to a new captioner. Its last word ends it, so nothing waits after that.
pub fn replay(patterns: [Pattern], limit: Millis, transcript: [Word]) -> Captioner {
  proved require is_in_order(transcript)
  claim result.patterns == patterns and result.limit == limit and result.heard == transcript

  // No word is lost, or left waiting.
  claim covers(result.shown, transcript.size)
  claim terminates
  claim never panics

  var captioner = Captioner { patterns, limit }
  for at, word in transcript {
    // Between words, nothing is held but for a match, which is what lets the clock move on.
    invariant captioner.heard == transcript[..at] and captioner.is_listening()

    captioner.hear(word)
  }

  captioner.end_sentence()
  captioner
}

// However short the limit, no word is replaced where its whole sentence, `start..end`, doesn't fit
// the pattern.
// And a better match that does fit is only ever lost by waiting for it as long as the limit allows.
pub proof fn haste_does_no_harm(captioner: Captioner, index: Size, start: Size, end: Size) {
  require index < captioner.shown.size and start <= captioner.shown[index].from < end
  require sentences.are_in_one(captioner.heard, start, end)
    and sentences.is_break(captioner.heard, end)

  spec release = captioner.shown[index]
  spec behind = captioner.keys[start..release.from]
  spec ahead = captioner.keys[release.from..end]
  claim release.to <= end
  claim if release.contest.winner is some(winner) {
    matching.fits(captioner.patterns[winner], behind, ahead)
  }

  claim every i in 0..captioner.patterns.size {
    if matching.fits(captioner.patterns[i], behind, ahead)
        and release.at < captioner.heard[release.from].at + captioner.limit {
      release.contest.winner is some(winner)
        and (winner == i or matching.beats(captioner.patterns, winner, i))
    }
  }

  // What was known at the time agrees with the whole sentence.
  spec arrived = release.arrived - release.from
  prove every pattern in captioner.patterns {
    match pattern.standing(behind, ahead[..arrived], release.had_ended) {
      :complete => matching.fits(pattern, behind, ahead)
      :ruled_out => not matching.fits(pattern, behind, ahead)
      :possible => true
    }
  } by {
    matching.verdicts_are_final(pattern, behind, ahead, arrived, release.had_ended)
  }
}

// No word is still held once its sentence's last word has come, or the next speaker's first.
pub proof fn nothing_outlasts_its_sentence(captioner: Captioner, index: Size, word: Size) {
  require index < captioner.shown.size and word < captioner.heard.size

  spec (release, later) = (captioner.shown[index], captioner.heard[word])
  claim if (later.ends_sentence and word >= release.from)
      or (later.interrupts and word > release.from) {
    release.at <= later.at
  }
}

// The ending marks that a word gains are those that were heard to end its own sentence.
pub proof fn ending_stays_in_its_sentence(captioner: Captioner, index: Size) {
  require index < captioner.shown.size
  require captioner.shown[index].gained.filter(punctuation.is_ending_mark).size > 0

  spec (release, heard) = (captioner.shown[index], captioner.heard)
  claim heard[release.to - 1].ends_sentence
    and release.gained.filter(punctuation.is_ending_mark)
      == sentences.ending_marks(heard[release.to - 1])
  claim captioner.shown[..index].find_last_where(has_words) is some(at)
    and every word in captioner.shown[at].to..release.to { not sentences.is_break(heard, word) }
}

// A comma goes only where the very next words, in its own sentence, are really removed by a clause
// that takes commas.
pub proof fn comma_goes_only_with_a_removal(captioner: Captioner, index: Size) {
  require covers(captioner.shown, captioner.heard.size)
  require index < captioner.shown.size and captioner.shown[index].lost_comma

  spec (shown, to) = (captioner.shown, captioner.shown[index].to)
  claim comma.without_comma(captioner.heard[to - 1].text) != captioner.heard[to - 1].text
  claim index + 1 < shown.size and shown[index + 1].from == to and shown[index + 1].text.is_empty()
  claim not sentences.is_break(captioner.heard, to)
  claim shown[index + 1].contest.winner is some(winner) and captioner.patterns[winner].takes_comma
}

// Where no clause takes commas, none goes, and a word only ever waits for a better match.
pub proof fn commas_are_left_alone(captioner: Captioner, keys: [Text], held: [Word]) {
  require every pattern in captioner.patterns { not pattern.takes_comma }
  require 0 < held.size <= keys.size

  spec (patterns, from) = (captioner.patterns, keys.size - held.size)
  claim every release in captioner.shown { not release.lost_comma }
  claim is_in_doubt(patterns, keys, held, false)
    == not matching.is_decided(patterns, keys[..from], keys[from..], false)
}
