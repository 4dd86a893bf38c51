// Lines the captions up with the corrected copy. It proposes where to cut the two, and
// comparison.stet judges what lies between cuts. Which cuts are best is a matter of judgment, so
// all that's proved is that they're in order, and leave nothing out.
import ./edits
import ./words { Phrase }

// One release's words, as they were heard and as they were shown. A replacement's may be the same.
pub data Piece { heard: Phrase, shown: Phrase, is_replacement: Bool }

// A place where the captions and the copy are in step, after so many pieces and so many words.
pub data Cut { piece: Size, word: Size }

pub spec fn Cut.is_before(self, other: Cut) -> Bool {
  @piece <= other.piece and @word <= other.word and self != other
}

// Whether the cuts lead from the start of both texts to this place, and each makes progress.
pub spec fn lead_to(found: [Cut], piece: Int, word: Int) -> Bool {
  is_route(found) and found[found.size - 1].piece == piece and found[found.size - 1].word == word
}

// Whether they could go on to this place.
spec fn stop_by(found: [Cut], piece: Int, word: Int) -> Bool {
  is_route(found) and found[found.size - 1].piece <= piece and found[found.size - 1].word <= word
}

spec fn is_route(found: [Cut]) -> Bool {
  found.size > 0
    and found[0] == Cut { piece: 0, word: 0 }
    and every i in 1..found.size { found[i - 1].is_before(found[i]) }
}

// The copy's words `from..to`.
data Run { from: Size, to: Size }

// Where the fewest changes put a piece, if anywhere, without the clauses and with them.
data Places { heard: Run?, shown: Run? }

// The copy, and each heard word's partner in it, which no clause or limit can change.
pub type Baseline { pub readonly corrected: Phrase, pub readonly partners: List<Size?> }
  claim edits.are_in_order(@partners, @corrected.size)

pub fn Baseline.new(heard: [Text], take corrected: Phrase) -> Baseline {
  claim result.corrected == old corrected and result.partners.size == heard.size

  Baseline { partners: edits.partners(heard, corrected), corrected }
}

pub fn cuts(pieces: [Piece], baseline: Baseline) -> List<Cut> {
  require pieces.sum(it => it.heard.size) == baseline.partners.size
  claim lead_to(result, pieces.size, baseline.corrected.size)

  corrected = baseline.corrected
  places = places_of(pieces, baseline)
  var found: List<Cut> = [Cut { piece: 0, word: 0 }]
  for i, piece in pieces {
    invariant stop_by(found, i, corrected.size)
    invariant every later in i..pieces.size {
      if places[later].shown is some(run) { found[found.size - 1].word <= run.from }
    }

    // An untouched word is settled if it has the same place with or without the clauses.
    is_untouched = piece.heard.size == 1 and piece.heard == piece.shown
    if is_untouched and places[i].heard is some(run) and places[i].shown == run {
      cut_rest(edit found, pieces[..i], places, corrected[..run.from])
      found.push(Cut { piece: i + 1, word: run.to })
    }
  }

  cut_rest(edit found, pieces, places, corrected)
  found
}

fn places_of(pieces: [Piece], baseline: Baseline) -> List<Places> {
  claim result.size == pieces.size
  claim are_apart(result.map(it => it.shown), baseline.corrected.size)

  heard = runs(pieces.map(it => it.heard.size), baseline.partners)
  partners = edits.partners(pieces.flat_map(it => it.shown), baseline.corrected)
  shown = runs(pieces.map(it => it.shown.size), partners)
  List.filled_by(pieces.size, i => Places { heard: heard[i], shown: shown[i] })
}

// Whether the runs lie in order within so many words, and none is empty.
spec fn are_apart(found: [Run?], word_count: Int) -> Bool {
  every later in 0..found.size {
    if found[later] is some(run) {
      run.from < run.to <= word_count and every earlier in 0..later {
        if found[earlier] is some(other) { other.to <= run.from }
      }
    }
  }
}

// Groups words into phrases of these sizes, and gives the run of each that's paired word for word.
fn runs(sizes: [Size], partners: [Size?]) -> List<Run?> {
  claim result.size == sizes.size
  claim every count: Size {
    if edits.are_in_order(partners, count) { are_apart(result, count) }
  }

  var found: List<Run?> = List.filled(sizes.size, none), at = 0
  for i, size in sizes {
    // Each run ends at the partner of a word that has been passed, so the next starts after it.
    invariant every it in found {
      if it is some(run) {
        any last in 0..min(at, partners.size) { partners[last] == run.to - 1 }
      }
    }

    if size > 0 and partners[at] is some(from) {
      var paired = 1
      while paired < size and partners[at + paired] == from + paired { paired += 1 }
      if paired == size { found[i] = Run { from, to: from + size } }
    }

    at += size
  }

  found
}

// Goes on from the last cut to the ends of the lists, and cuts around each replacement that's in
// the copy in either of its forms, even if its neighbors are so wrong that it has no place.
fn cut_rest(edit found: List<Cut>, pieces: [Piece], places: [Places], corrected: [Text]) {
  proved require stop_by(found, pieces.size, corrected.size)
  claim lead_to(found, pieces.size, corrected.size)

  start = copy found[found.size - 1]
  if pieces[start.piece..].flat_map(it => it.heard) == corrected[start.word..] {
    cut_as_heard(edit found, start, pieces[start.piece..], corrected[start.word..])
    return
  }

  chain = find_replacements(start, pieces, places, corrected)
  for pairing in chain {
    cut_untouched(edit found, pieces[..pairing.piece], corrected[..pairing.from])
    found.push(Cut { piece: pairing.piece + 1, word: pairing.to })
  }

  cut_untouched(edit found, pieces, corrected)
}

// Words that were all heard right had nothing to fix, so each piece is judged by its own. But
// replacements that undo each other are left together, since they break nothing either.
fn cut_as_heard(edit found: List<Cut>, start: Cut, rest: [Piece], expected: [Text]) {
  proved require lead_to(found, start.piece, start.word)
  proved require rest.flat_map(it => it.heard) == expected
  claim lead_to(found, start.piece + rest.size, start.word + expected.size)

  if not rest.is_empty() and rest.flat_map(it => it.shown) == expected {
    found.push(Cut { piece: start.piece + rest.size, word: start.word + expected.size })
    return
  }

  var word = start.word
  for i, piece in rest {
    invariant lead_to(found, start.piece + i, word)
    invariant word == start.word + rest[..i].flat_map(it => it.heard).size

    word += piece.heard.size
    found.push(Cut { piece: start.piece + i + 1, word })
  }
}

// Replacements compete with untouched words, so that none gets credit for a word that was there
// anyway. But if the fewest changes can't do without the losers, those with a place come first.
fn find_replacements(
  start: Cut,
  pieces: [Piece],
  places: [Places],
  corrected: [Text],
) -> List<Pairing> {
  claim is_chain(result, start, pieces.size, corrected.size)

  (rest, expected) = (pieces[start.piece..], corrected[start.word..])
  if not rest.any(it => it.is_replacement) { return [] }

  var chain = best_chain(start, pieces, places, corrected, head_start: 0)
  winners = Set.of(chain.map(it => it.piece))
  var kept = List<Text>()
  for i in start.piece..pieces.size {
    has_lost = pieces[i].is_replacement and places[i].shown is not none and not winners.has(i)
    kept.extend(pieces[i].shown_unless(has_lost))
  }

  shown = rest.flat_map(it => it.shown)
  if kept != shown and edits.word_errors(kept, expected) > edits.word_errors(shown, expected) {
    unbeatable = rest.sum(it => it.worth(it.heard) + it.worth(it.shown))
    chain = best_chain(start, pieces, places, corrected, head_start: unbeatable)
  }

  chain.filter(it => pieces[it.piece].is_replacement)
}

// A piece's words, or as many blanks, which pair with nothing.
fn Piece.shown_unless(self, is_blanked: Bool) -> Phrase {
  if is_blanked { List.filled(@shown.size, "") } else { @shown }
}

// Goes on as `cut_rest` does, and cuts around each untouched word that the fewest changes pair.
fn cut_untouched(edit found: List<Cut>, pieces: [Piece], corrected: [Text]) {
  proved require stop_by(found, pieces.size, corrected.size)
  claim lead_to(found, pieces.size, corrected.size)

  start = copy found[found.size - 1]
  (rest, expected) = (pieces[start.piece..], corrected[start.word..])
  if not rest.is_empty() and not expected.is_empty() {
    partners = edits.partners(rest.flat_map(it => it.shown_unless(it.is_replacement)), expected)
    places = runs(rest.map(it => it.shown.size), partners)
    for i, place in places {
      invariant stop_by(found, start.piece + i, corrected.size)
      invariant every later in i..places.size {
        if places[later] is some(run) { found[found.size - 1].word <= start.word + run.from }
      }

      run = place else continue
      cut_gap(edit found, pieces[..start.piece + i], start.word + run.from)
      found.push(Cut { piece: start.piece + i + 1, word: start.word + run.to })
    }
  }

  cut_gap(edit found, pieces, corrected.size)
}

// Closes a gap in which nothing matches. A removal at its edge is cut off to be judged by itself,
// as long as the gap is left with enough words to stand for those in the copy.
fn cut_gap(edit found: List<Cut>, pieces: [Piece], end_word: Size) {
  proved require stop_by(found, pieces.size, end_word)
  claim lead_to(found, pieces.size, end_word)

  start = copy found[found.size - 1]
  var from = start.piece, to = pieces.size
  if pieces[from..].sum(piece => piece.shown.size) >= end_word - start.word {
    while from < to and pieces[from].shown.is_empty() { from += 1 }
    while from < to and pieces[to - 1].shown.is_empty() { to -= 1 }
  }

  for piece in start.piece..from { found.push(Cut { piece: piece + 1, word: start.word }) }
  if from < to or start.word < end_word { found.push(Cut { piece: to, word: end_word }) }
  for piece in to..pieces.size { found.push(Cut { piece: piece + 1, word: end_word }) }
}

// A piece that was found in the copy, at the words `from..to`. It ends a chain of such pairings,
// which has this score, and goes back through `previous`.
data Pairing { piece: Size, from: Size, to: Size, score: Int, previous: Size? }

spec fn Pairing.is_within(self, start: Cut, piece_count: Int, word_count: Int) -> Bool {
  start.piece <= @piece < piece_count and start.word <= @from <= @to <= word_count
}

spec fn Pairing.is_before(self, other: Pairing) -> Bool {
  @piece < other.piece and @to <= other.from
}

spec fn is_chain(chain: [Pairing], start: Cut, piece_count: Int, word_count: Int) -> Bool {
  (every pairing in chain { pairing.is_within(start, piece_count, word_count) })
    and every later in 0..chain.size {
      every earlier in 0..later { chain[earlier].is_before(chain[later]) }
    }
}

// Whether each pairing is within the texts, and comes after the one that it goes back to.
spec fn are_linked(pairings: [Pairing], start: Cut, piece_count: Int, word_count: Int) -> Bool {
  every pairing in pairings {
    pairing.is_within(start, piece_count, word_count)
      and if pairing.previous is some(at) { at < pairings.size and pairings[at].is_before(pairing) }
  }
}

spec fn are_before(leaders: [Size], pairings: [Pairing], piece: Int) -> Bool {
  every at in leaders { at < pairings.size and pairings[at].piece < piece }
}

// Finds the pieces after `start` in the copy, in order, so as to cover as much of it as possible.
// A replacement that the fewest changes pair as it's shown scores `head_start` more.
fn best_chain(
  start: Cut,
  pieces: [Piece],
  places: [Places],
  corrected: [Text],
  head_start: Int,
) -> List<Pairing> {
  claim is_chain(result, start, pieces.size, corrected.size)

  var index = Map<Text, List<Size>>()
  for at in start.word..corrected.size {
    invariant every _, starts in index {
      every from in starts { from >= start.word }
    }

    index.get_or_insert(corrected[at], []).push(at)
  }

  var pairings = List<Pairing>(), leaders = List<Size>()
  for i in start.piece..pieces.size {
    // A piece's pairings become leaders only once it's done, so no chain uses a piece twice.
    invariant are_linked(pairings, start, i, corrected.size) and are_before(leaders, pairings, i)

    (piece, first_new) = (pieces[i], pairings.size)
    lead = if piece.is_replacement and places[i].shown is not none { head_start } else { 0 }
    for form in [piece.heard[..], piece.shown[..]] {
      invariant are_linked(pairings, start, i + 1, corrected.size)
        and are_before(leaders, pairings, i)

      first_word = form.first() else continue
      starts = index.get(first_word) else continue
      for from in starts {
        to = from + form.size
        is_astray = places[i].is_astray(from, to)
        if is_astray and not piece.is_replacement { continue }
        if not corrected[from..].starts_with(form) { continue }
        previous = leader_before(from, leaders, pairings)
        worth = piece.worth(form) - (if is_astray { 1 } else { 0 })
        score = lead + worth + (previous.map(it => pairings[it].score) else 0)
        pairings.push(Pairing { piece: i, from, to, score, previous })
      }
    }

    for added in first_new..pairings.size { rank(added, edit leaders, pairings) }
  }

  var chain = List<Pairing>(), link = leader_before(corrected.size, leaders, pairings)
  while link is some(at) {
    invariant is_chain(chain.reversed(), start, pieces.size, corrected.size)
    invariant if link is some(next) {
      next < pairings.size and every later in chain { pairings[next].is_before(later) }
    }

    chain.push(pairings[at])
    link = pairings[at].previous
  }

  chain.reversed()
}

// Whether the fewest changes put the piece somewhere, but not on any of the words `from..to`.
fn Places.is_astray(self, from: Size, to: Size) -> Bool {
  if @heard is none and @shown is none { return false }
  not [@heard, @shown].any(place => place is some(run) and from < run.to and run.from < to)
}

// The best chain that ends by this word. Each leader ends later than the last, and scores more.
fn leader_before(word: Size, leaders: [Size], pairings: [Pairing]) -> Size? {
  claim if result is some(at) {
    leaders.has(at) and at < pairings.size and pairings[at].to <= word
  }

  leaders[..leaders.partition_point(it => pairings[it].to <= word)].last()
}

// Makes a chain a leader if no other does as well in as few words, and drops those that it outdoes.
fn rank(added: Size, edit leaders: List<Size>, pairings: [Pairing]) {
  claim every at in leaders { at == added or (old leaders).has(at) }

  (to, score) = (pairings[added].to, pairings[added].score)
  if leader_before(to, leaders, pairings) is some(rival) and pairings[rival].score >= score {
    return
  }

  place = leaders.partition_point(it => pairings[it].to < to)
  leaders.remove_range(place, leaders.partition_point(it => pairings[it].score <= score))
  leaders.insert(place, added)
}

// Length counts most. Where two pieces could take the same words, an untouched one has the best
// right to them, and then one that put them on screen. Being astray costs less than either.
fn Piece.worth(self, form: [Text]) -> Int {
  bonus = if @heard == @shown { 8 } else if form == @shown { 4 } else { 0 }
  form.size * 16 + bonus
}
