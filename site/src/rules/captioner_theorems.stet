// What follows from Captioner's claims, for a whole sentence or a whole transcript.
part of captioner

// However short the limit, no word is replaced where its whole sentence, `start..end`, doesn't fit
// the pattern.
// And a better match that does fit is only ever lost by waiting for it as long as the limit allows.
pub proof fn haste_does_no_harm(captioner: Captioner, index: Size, start: Size, end: Size) {
  require index < captioner.shown.size and start <= captioner.shown[index].from < end
  require sentences.are_in_one(captioner.heard, start, end)
    and sentences.is_break(captioner.heard, end)

  spec release = captioner.shown[index]
  spec behind = captioner.keys[start..release.from]
  spec ahead = captioner.keys[release.from..end]
  claim release.to <= end
  claim if release.contest.winner is some(winner) {
    matching.fits(captioner.patterns[winner], behind, ahead)
  }

  claim every i in 0..captioner.patterns.size {
    if matching.fits(captioner.patterns[i], behind, ahead)
        and release.at < captioner.heard[release.from].at + captioner.limit {
      release.contest.winner is some(winner)
        and (winner == i or matching.beats(captioner.patterns, winner, i))
    }
  }

  // What was known at the time agrees with the whole sentence.
  spec arrived = release.arrived - release.from
  prove every pattern in captioner.patterns {
    match pattern.standing(behind, ahead[..arrived], release.had_ended) {
      :complete => matching.fits(pattern, behind, ahead)
      :ruled_out => not matching.fits(pattern, behind, ahead)
      :possible => true
    }
  } by {
    matching.verdicts_are_final(pattern, behind, ahead, arrived, release.had_ended)
  }
}

// No word is still held once its sentence's last word has come, or the next speaker's first.
pub proof fn nothing_outlasts_its_sentence(captioner: Captioner, index: Size, word: Size) {
  require index < captioner.shown.size and word < captioner.heard.size

  spec (release, later) = (captioner.shown[index], captioner.heard[word])
  claim if (later.ends_sentence and word >= release.from)
      or (later.interrupts and word > release.from) {
    release.at <= later.at
  }
}

// The ending marks that a word gains are those that were heard to end its own sentence.
pub proof fn ending_stays_in_its_sentence(captioner: Captioner, index: Size) {
  require index < captioner.shown.size
  require captioner.shown[index].gained.filter(punctuation.is_ending_mark).size > 0

  spec (release, heard) = (captioner.shown[index], captioner.heard)
  claim heard[release.to - 1].ends_sentence
    and release.gained.filter(punctuation.is_ending_mark)
      == sentences.ending_marks(heard[release.to - 1])
  claim captioner.shown[..index].find_last_where(has_words) is some(at)
    and every word in captioner.shown[at].to..release.to { not sentences.is_break(heard, word) }
}

// A comma goes only where the very next words, in its own sentence, are really removed by a clause
// that takes commas.
pub proof fn comma_goes_only_with_a_removal(captioner: Captioner, index: Size) {
  require covers(captioner.shown, captioner.heard.size)
  require index < captioner.shown.size and captioner.shown[index].lost_comma

  spec (shown, to) = (captioner.shown, captioner.shown[index].to)
  claim comma.without_comma(captioner.heard[to - 1].text) != captioner.heard[to - 1].text
  claim index + 1 < shown.size and shown[index + 1].from == to and shown[index + 1].text.is_empty()
  claim not sentences.is_break(captioner.heard, to)
  claim shown[index + 1].contest.winner is some(winner) and captioner.patterns[winner].takes_comma
}

// Where no clause takes commas, none goes, and a word only ever waits for a better match.
pub proof fn commas_are_left_alone(captioner: Captioner, keys: [Text], held: [Word]) {
  require every pattern in captioner.patterns { not pattern.takes_comma }
  require 0 < held.size <= keys.size

  spec (patterns, from) = (captioner.patterns, keys.size - held.size)
  claim every release in captioner.shown { not release.lost_comma }
  claim is_in_doubt(patterns, keys, held, false)
    == not matching.is_decided(patterns, keys[..from], keys[from..], false)
}
