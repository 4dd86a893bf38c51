// Replays one program through the clauses, and reports what they fix, break and delay.
import ./alignment { Baseline, Cut, Piece }
import ./captioner { Captioner }
import ./clause { Clause }
import ./comparison { Stretch, Verdict }
import ./edits
import ./matching
import ./release { Release }
import ./sentences
import ./words { Millis, Phrase, Word, is_in_order }

// A program's transcript and its corrected copy, which have been split into words.
pub type Recording {
  pub readonly key name: Text,
  pub readonly heard: List<Word>,
  pub readonly corrected: List<Text>,
  counts_capitals: Bool,
  // These are kept because every replay needs them. The first has each heard word as it's compared.
  heard_forms: List<Phrase>,
  baseline: Baseline,
  errors_as_heard: Int,
}
  claim is_in_order(@heard)
  claim @heard_forms.size == @heard.size
  claim every i in 0..@heard.size {
    @heard_forms[i] == compared(@heard[i].text, @counts_capitals)
  }
  claim @errors_as_heard == errors(@heard_forms.flat_map(it => it), @baseline.corrected)
  claim @corrected.size == @baseline.corrected.size

spec fn errors(said: [Text], corrected: [Text]) -> Int {
  edits.fewest(said, corrected, said.size, corrected.size)
}

pub fn Recording.new(
  name: Str,
  take heard: List<Word>,
  corrected: Str,
  counts_capitals: Bool,
) -> Recording {
  proved require is_in_order(heard)
  claim result.name == name
    and result.heard == old heard
    and result.counts_capitals == counts_capitals
  claim result.baseline.corrected == compared(corrected, counts_capitals)

  heard_forms = heard.map(word => compared(word.text, counts_capitals))
  as_heard = heard_forms.flat_map(it => it)
  baseline = Baseline(as_heard, compared(corrected, counts_capitals))
  Recording {
    name,
    heard,
    corrected: words.as_written(corrected),
    counts_capitals,
    heard_forms,
    errors_as_heard: edits.word_errors(as_heard, baseline.corrected),
    baseline,
  }
}

// A text's words, in the form in which they're compared with the corrected copy.
fn compared(text: Str, counts_capitals: Bool) -> Phrase {
  if counts_capitals { words.spellings(text) } else { words.phrase(text) }
}

// The heard words `from..to`, or as many of them as there are.
pub fn Recording.quote(self, from: Int, to: Int) -> Text {
  @heard[max(from, 0)..min(to, @heard.size)].map(word => word.text).join(" ")
}

// The verdict on the heard words `from..to`.
pub data Finding {
  key id: Size,
  verdict: Verdict,
  from: Size,
  to: Size,
  at: Millis,
  heard: Text,
  shown: Text,
  expected: Text,
  clause_ids: List<Int>,
  // A clause that would have matched here with a longer limit.
  late_clause_id: Int?,
  // Where a removal begins, if all that fixed or broke these words is the capital that it left.
  removal_from: Size?,
  spans_sentences: Bool,
  // These words begin with a removal that took the comma of the word before them.
  took_comma: Bool,
}

// Whether these words were misheard, and have at most gained a capital.
pub fn Finding.is_miss(self) -> Bool {
  @verdict == :missed or (@verdict == :misfixed and @clause_ids.is_empty())
}

// `left` counts the mistakes that were missed, and those that were changed to something else wrong.
pub data Tally { fixed: Int = 0, broken: Int = 0, left: Int = 0 }

pub fn Tally.summary(self) -> Text {
  "{@fixed.with_noun("fix", "fixes")}, {@broken.with_noun("new mistake", "new mistakes")}"
}

// Of the heard words, how many were held at all, and for how long.
pub data Delay { held: Int, total: Int, longest: Int }

pub data Review {
  captions: Captioner,
  // These cover the whole transcript, and there are none if it has no corrected copy.
  findings: List<Finding>,
  tally: Tally,
  delay: Delay,
}

pub fn Review.new(recording: Recording, clauses: [Clause], limit: Millis) -> Review {
  // It replays all of this program, with its own clauses and this limit.
  claim result.captions.heard == recording.heard and result.captions.limit == limit
  claim clause.are_patterns_for(result.captions.patterns, clauses, recording.name)
  claim captioner.covers(result.captions.shown, recording.heard.size)

  // There's a finding for each stretch that was judged, and the tally counts them.
  spec judged = judge(recording, result.captions)
  claim result.findings.size == judged.size
  claim every i in 0..judged.size { reports(result.findings[i], judged[i], result.captions) }

  claim result.tally.fixed == result.findings.count(it => it.verdict == :fixed)
  claim result.tally.broken == result.findings.count(it => it.verdict == :broken)
  claim result.tally.left == result.findings.count(it => it.verdict is :missed | :misfixed)

  // No heard word is left out of the findings, or is in two of them.
  claim recording.corrected.is_empty() or cover(result.findings, recording.heard.size)

  captions = captioner.replay(clause.patterns_for(clauses, recording.name), limit, recording.heard)
  stretches = judge(recording, captions)
  late = late_clauses(captions)
  findings =
    List.filled_by(stretches.size, i => finding(i, stretches[i], recording, captions, late))
  Review {
    tally: tally(findings.map(it => it.verdict)),
    delay: delay(captions),
    findings,
    captions,
  }
}

spec fn cover(findings: [Finding], word_count: Int) -> Bool {
  findings.size > 0
    and findings[0].from == 0
    and findings[findings.size - 1].to == word_count
    and (every i in 1..findings.size { findings[i - 1].to == findings[i].from })
}

fn judge(recording: Recording, captions: Captioner) -> List<Stretch> {
  proved require captions.heard == recording.heard
  spec wanted = recording.baseline.corrected
  claim if wanted.is_empty() {
    result.is_empty()
  } else {
    comparison.cover(result, Cut { piece: captions.shown.size, word: wanted.size })
  }

  claim every stretch in result {
    comparison.is_fair(stretch, pieces(recording, captions), wanted)
  }

  if recording.corrected.is_empty() { return [] }
  comparison.compare(pieces(recording, captions), recording.baseline)
}

// Each release's words, as they were heard and as they went on screen.
fn pieces(recording: Recording, captions: Captioner) -> List<Piece> {
  claim result.size == captions.shown.size
  claim if captions.heard == recording.heard {
    every i, release in captions.shown {
      result[i].heard == recording.heard_forms[release.from..release.to].flat_map(it => it)
        and result[i].shown == compared(release.text, recording.counts_capitals)
    }
  }

  captions.shown.map(release => {
    heard = recording.heard_forms[release.from..release.to].flat_map(it => it)
    has_winner = release.contest.winner is not none
    is_as_heard = not has_winner and release.text == recording.heard[release.from].text
    shown = if is_as_heard { heard } else { compared(release.text, recording.counts_capitals) }

    // A word that has gained a capital is lined up as a replacement is, in either of its forms.
    Piece { is_replacement: has_winner or shown != heard, heard, shown }
  })
}

fn tally(verdicts: [Verdict]) -> Tally {
  Tally {
    fixed: verdicts.count(it => it == :fixed),
    broken: verdicts.count(it => it == :broken),
    left: verdicts.count(it => it is :missed | :misfixed),
  }
}

pub fn Review.tally_of(self, clause_id: Int) -> Tally {
  tally(@findings.filter(it => it.clause_ids.has(clause_id)).map(it => it.verdict))
}

pub fn Review.uses_of(self, clause_id: Int) -> Int {
  winners = @captions.shown.filter_map(release => release.contest.winner)
  winners.count(winner => @captions.patterns[winner].clause_id == clause_id)
}

fn delay(captions: Captioner) -> Delay {
  waits = captions.shown.flat_map(
    release => captions.heard[release.from..release.to].map(word => release.at - word.at)
  )
  Delay { held: waits.count(wait => wait > 0), total: waits.sum(), longest: waits.max() else 0 }
}

// For each heard word, the clause that the limit stopped from taking it, if there is one.
fn late_clauses(captions: Captioner) -> List<Int?> {
  var late: List<Int?> = List.filled(captions.heard.size, none), sentence_end = 0
  for release in captions.shown {
    if release.contest.challenger is none { continue }
    if sentence_end <= release.from {
      sentence_end = sentences.end_of(captions.heard, release.from)
    }

    behind = captions.keys[release.sentence_start..release.from]
    ahead = captions.keys[release.from..sentence_end]
    winner = matching.contest(captions.patterns, behind, ahead, true).winner else continue
    if winner == release.contest.winner { continue }
    pattern = captions.patterns[winner]
    late[release.from..release.from + pattern.heard.size].fill(pattern.clause_id)
  }

  late
}

// How many heard words the first `count` releases take.
spec fn words_taken(captions: Captioner, count: Int) -> Int {
  if count == 0 { 0 } else { captions.shown[count - 1].to }
}

spec fn reports(found: Finding, stretch: Stretch, captions: Captioner) -> Bool {
  (start, end) = (stretch.start, stretch.end)
  start.piece <= end.piece <= captions.shown.size
    and found.verdict == stretch.verdict
    and found.from == words_taken(captions, start.piece)
    and found.to == words_taken(captions, end.piece)
}

fn finding(
  id: Size,
  stretch: Stretch,
  recording: Recording,
  captions: Captioner,
  late: [Int?],
) -> Finding {
  claim if captioner.covers(captions.shown, recording.heard.size) {
    reports(result, stretch, captions)
  }

  releases = captions.shown[stretch.start.piece..stretch.end.piece]
  from = captions.shown.get(stretch.start.piece)?.from else recording.heard.size
  to = releases.last()?.to else from
  var winners = releases.filter_map(release => release.contest.winner), removal_from: Size? = none
  if winners.is_empty() and stretch.verdict is :fixed | :broken {
    removal = captions.shown[stretch.start.piece - 1]
    winners.push(removal.contest.winner else panic("only a removal changes the word after it"))
    removal_from = removal.from
  }

  Finding {
    id,
    verdict: stretch.verdict,
    from,
    to,
    // Words that were never heard are placed at the next word, or else at the last.
    at: recording.heard.get(min(from, recording.heard.size - 1))?.at else 0,
    heard: recording.quote(from, to),
    shown: caption_text(releases),
    expected: recording.corrected[stretch.start.word..stretch.end.word].join(" "),
    clause_ids: winners.map(winner => captions.patterns[winner].clause_id),
    late_clause_id: late[from..to].filter_map(it => it).first(),
    removal_from,
    spans_sentences: releases.any(release => release.sentence_start > from),
    took_comma: from < to and captions.shown[..stretch.start.piece].last()?.lost_comma == true,
  }
}

fn caption_text(releases: [Release]) -> Text {
  words.tidy(
    releases.map(it => if it.text.is_empty() { it.gained_text() } else { " {it.text}" }).join("")
  )
}

// Word accuracy as a percentage, first as heard and then as shown. It needs a corrected copy.
pub fn Review.accuracy(self, recording: Recording) -> (F64, F64)? {
  spec wanted = recording.baseline.corrected
  spec counts_capitals = recording.counts_capitals
  claim (result is none) == wanted.is_empty()
  claim if result is some((as_heard, _)) {
    as_heard == accuracy_of(recording.heard_forms.flat_map(it => it), wanted)
  }

  claim if result is some((_, as_shown)) {
    as_shown
      == accuracy_of(@captions.shown.flat_map(it => compared(it.text, counts_capitals)), wanted)
  }

  if recording.corrected.is_empty() { return none }
  shown = @captions.shown.flat_map(it => compared(it.text, recording.counts_capitals))
  errors_as_shown = edits.word_errors(shown, recording.baseline.corrected)
  (recording.accuracy_with(recording.errors_as_heard), recording.accuracy_with(errors_as_shown))
}

// 100%, less the fewest changes as a share of the copy's words, and no less than 0%.
spec fn accuracy_of(said: [Text], corrected: [Text]) -> F64 {
  100.0 * F64(corrected.size - min(errors(said, corrected), corrected.size)) / F64(corrected.size)
}

fn Recording.accuracy_with(self, error_count: Int) -> F64 {
  100.0 * F64(max(@corrected.size - error_count, 0)) / F64(@corrected.size)
}

// The tally at each of these limits.
pub fn tallies(recording: Recording, clauses: [Clause], limits: [Millis]) -> List<Tally> {
  patterns = clause.patterns_for(clauses, recording.name)
  var found = List<Tally>(), last_choices: List<Size?>? = none, last_tally = Tally {}
  for limit in limits {
    captions = captioner.replay(patterns, limit, recording.heard)

    // Most steps change only when words are shown, and then there's no need to compare again.
    choices = captions.shown.map(release => release.contest.winner)
    if last_choices != choices {
      last_tally = tally(judge(recording, captions).map(it => it.verdict))
    }

    last_choices = choices
    found.push(last_tally)
  }

  found
}
