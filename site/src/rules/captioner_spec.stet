// The definitions that Captioner's claims use. They're never run, and are written apart from the
// code that they check, so that one slip can't change both.
part of captioner

// Whether the releases take the first `count` words one after another, with time never going back.
pub spec fn covers(shown: [Release], count: Int) -> Bool {
  if shown.size == 0 { return count == 0 }
  shown[0].from == 0 and shown[shown.size - 1].to == count and every i in 1..shown.size {
    shown[i - 1].to == shown[i].from and shown[i - 1].at <= shown[i].at
  }
}

// Whether a release kept to the limit, and relied on no word that came after it.
pub spec fn is_on_time(release: Release, heard: [Word], limit: Int) -> Bool {
  release.arrived <= heard.size
    and heard[release.arrived - 1].at <= release.at
    and every i in release.from..release.to { release.at <= heard[i].at + limit }
}

pub spec fn last_time(shown: [Release]) -> Int { shown.last()?.at else 0 }

// Whether the word at `from` was waiting for a better match, or to see if its comma would go, for
// all of the time `since..until`.
// Each `count` is a number of words that had arrived for some of that time.
pub spec fn was_in_doubt(
  patterns: [Pattern],
  heard: [Word],
  keys: [Text],
  sentence_start: Int,
  from: Int,
  since: Int,
  until: Int,
) -> Bool {
  0 <= sentence_start <= from and heard.size <= keys.size and every count in from + 1..=heard.size {
    next_time = if count < heard.size { heard[count].at } else { until }
    if max(since, heard[count - 1].at) < next_time {
      is_in_doubt(patterns, keys[sentence_start..count], heard[from..count], false)
    }
  }
}

// `keys` has a sentence so far, which ends with the words that are `held`.
pub spec fn is_in_doubt(patterns: [Pattern], keys: [Text], held: [Word], has_ended: Bool) -> Bool {
  opaque

  (behind, ahead) = (keys[..keys.size - held.size], keys[keys.size - held.size..])
  winner = matching.contest(patterns, behind, ahead, has_ended).winner
  not matching.is_decided(patterns, behind, ahead, has_ended)
    or comma.fate_after(patterns, winner, keys, held, has_ended) is :in_doubt(_)
}

pub spec fn has_best_match(release: Release, patterns: [Pattern], keys: [Text]) -> Bool {
  if release.arrived > keys.size { return false }
  (behind, ahead) =
    (keys[release.sentence_start..release.from], keys[release.from..release.arrived])
  matching.is_outcome(release.contest, patterns, behind, ahead, release.had_ended)
}

// Whether a release shows its winner's replacement, or if it has none, one word as it was heard.
// Either way, it has what the words before it have left for it.
pub spec fn shows_winner(
  release: Release,
  earlier: [Release],
  patterns: [Pattern],
  heard: [Word],
) -> Bool {
  if release.to > heard.size { return false }
  (first, last) = (heard[release.from], heard[release.to - 1])
  winner = release.contest.winner
    else return release.to == release.from + 1 and shows(release, first.text, earlier, heard)
  if winner >= patterns.size { return false }
  pattern = patterns[winner]
  release.to == release.from + pattern.heard.size
    and shows(
      release,
      replacements.punctuated(pattern.replacement, first.text, last.text, NamedMarks {
        ..pattern.named,
        stop: pattern.named.stop and last.has_abbreviation_stop,
      }),
      earlier,
      heard,
    )
}

spec fn less_comma(release: Release, text: Text) -> Text {
  if release.lost_comma { comma.without_comma(text) } else { text }
}

// A sentence's first word shown has the capital of its first word heard, and any word has the
// speaker's dash and the opening marks of those that were removed just before it.
spec fn shows(release: Release, own: Text, earlier: [Release], heard: [Word]) -> Bool {
  if own.is_empty() { return release.text.is_empty() }
  removed_from = earlier.find_last_where(has_words).map(at => earlier[at].to) else 0
  is_first = removed_from <= release.sentence_start
  has_capital = is_first and capitals.begins_with_capital(heard[release.sentence_start].text)
  removed_from <= release.from
    and release.text == less_comma(
      release,
      leftovers.with_dash_from(
        heard[removed_from..release.from],
        leftovers.after_marks(
          leftovers.waiting_marks(earlier),
          if has_capital { capitals.capitalized(own) } else { own },
        ),
      ),
    )
}

// Whether a release removes the end of a sentence whose last word shown can take its ending marks.
spec fn is_due_ending(release: Release, earlier: [Release], heard: [Word]) -> Bool {
  release.to <= heard.size
    and release.text.is_empty()
    and heard[release.to - 1].ends_sentence
    and earlier.find_last_where(has_words) is some(at)
    and earlier[at].to > release.sentence_start
    and leftovers.can_take_ending(earlier[at].text)
}

// Whether a release adds ending marks just where they're due, and just those that were heard.
pub spec fn adds_ending(release: Release, earlier: [Release], heard: [Word]) -> Bool {
  added = release.gained.filter(punctuation.is_ending_mark)
  if not is_due_ending(release, earlier, heard) { return added.is_empty() }
  added == sentences.ending_marks(heard[release.to - 1])
}

// Whether only a removal leaves marks, and adds them only if there's a word on screen to take them.
pub spec fn leaves_marks(release: Release, earlier: [Release], heard: [Word]) -> Bool {
  if release.to > heard.size { return false }
  if has_words(release) {
    return release.waiting.is_empty() and release.gained.is_empty()
  }

  removed = heard[release.from..release.to]
  left = leftovers.left_by(
    removed,
    leftovers.waiting_marks(earlier),
    is_due_ending(release, earlier, heard),
  )
  release.waiting == left.waiting
    and if earlier.find_last_where(has_words) is none {
      release.gained.is_empty()
    } else {
      release.gained == left.gained
    }
}

spec fn had_comma(release: Release, patterns: [Pattern], heard: [Word]) -> Bool {
  release.to <= heard.size
    and can_release(patterns, release.contest.winner, heard[release.from..release.to])
    and comma.has_comma_to_lose(patterns, release.contest.winner, heard[release.from..release.to])
}

// Whether a release lost its comma just where the next one takes it, or else was held to its limit.
pub spec fn treats_comma(
  release: Release,
  next: Release,
  patterns: [Pattern],
  heard: [Word],
  limit: Int,
) -> Bool {
  is_due = had_comma(release, patterns, heard)
    and next.sentence_start < next.from
    and next.contest.winner is some(winner)
    and winner < patterns.size
    and patterns[winner].takes_comma
  if is_due {
    release.lost_comma or release.at >= heard[release.from].at + limit
  } else {
    not release.lost_comma
  }
}
