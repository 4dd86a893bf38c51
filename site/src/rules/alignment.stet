// Lines the captions up with the corrected copy. This is a matter of judgment, so nothing here is
// proved. It only proposes where to cut the two, and comparison.stet judges what lies between cuts.
import diff
import ./words { Phrase }

// One release's words, as they were heard and as they were shown.
pub data Piece { heard: Phrase, shown: Phrase }

// A place where the captions and the copy are in step, after so many pieces and so many words.
pub data Cut { piece: Size, word: Size }

// Returns cuts in order, from the start of both texts to the end of both.
pub fn cuts(pieces: [Piece], corrected: [Text]) -> List<Cut> {
  var found: List<Cut> = [Cut { piece: 0, word: 0 }]
  for anchor in anchors(pieces, corrected) {
    cut_rest(edit found, pieces[..anchor.piece], corrected[..anchor.word])
    found.push(Cut { piece: anchor.piece + 1, word: anchor.word + 1 })
  }

  cut_rest(edit found, pieces, corrected)
  found
}

// An anchor is an untouched word that has the same partner in the copy with or without the clauses.
fn anchors(pieces: [Piece], corrected: [Text]) -> List<Cut> {
  as_heard = partners(pieces.flat_map(piece => piece.heard), corrected)
  as_shown = partners(pieces.flat_map(piece => piece.shown), corrected)

  var found = List<Cut>(), heard_count = 0, shown_count = 0
  for i, piece in pieces {
    is_untouched = piece.heard.size == 1 and piece.heard == piece.shown
    if is_untouched and as_heard[heard_count] is some(word) and as_shown[shown_count] == word {
      found.push(Cut { piece: i, word })
    }

    heard_count += piece.heard.size
    shown_count += piece.shown.size
  }

  found
}

// For each word of the captions, where it is in the copy.
fn partners(captions: [Text], corrected: [Text]) -> List<Size?> {
  var found: List<Size?> = List.filled(captions.size, none)
  for change in diff.items(captions, corrected) {
    if change is :same(before, after) { found[before] = after }
  }

  found
}

// Goes on from the last cut to the ends of the lists, and cuts around each piece that's in the copy
// in either of its forms.
fn cut_rest(edit found: List<Cut>, pieces: [Piece], corrected: [Text]) {
  start = copy found[found.size - 1]
  for pairing in best_chain(pieces[start.piece..], corrected[start.word..]) {
    piece = start.piece + pairing.piece
    cut_gap(edit found, pieces[..piece], start.word + pairing.from)
    found.push(Cut { piece: piece + 1, word: start.word + pairing.to })
  }

  cut_gap(edit found, pieces, corrected.size)
}

// Closes a gap in which nothing matches. A removal at its edge is cut off to be judged by itself,
// as long as the gap is left with enough words to stand for those in the copy.
fn cut_gap(edit found: List<Cut>, pieces: [Piece], end_word: Size) {
  start = copy found[found.size - 1]
  var from = start.piece, to = pieces.size
  if pieces[from..].sum(piece => piece.shown.size) >= end_word - start.word {
    while from < to and pieces[from].shown.is_empty() { from += 1 }
    while from < to and pieces[to - 1].shown.is_empty() { to -= 1 }
  }

  for piece in start.piece..from { found.push(Cut { piece: piece + 1, word: start.word }) }
  if from < to or start.word < end_word { found.push(Cut { piece: to, word: end_word }) }
  for piece in to..pieces.size { found.push(Cut { piece: piece + 1, word: end_word }) }
}

// A piece that was found in the copy, at the words `from..to`. It ends a chain of such pairings,
// which has this score, and goes back through `previous`.
data Pairing { piece: Size, from: Size, to: Size, score: Int, previous: Size? }

// Finds pieces in the copy, in order, so as to cover as much of it as possible.
fn best_chain(pieces: [Piece], corrected: [Text]) -> List<Pairing> {
  if pieces.is_empty() { return [] }
  var places = Map<Text, List<Size>>()
  for at, word in corrected { places.get_or_insert(word, []).push(at) }

  var pairings = List<Pairing>(), leaders = List<Size>()
  for i, piece in pieces {
    first_new = pairings.size
    for form in [piece.heard[..], piece.shown[..]] {
      first_word = form.first() else continue
      starts = places.get(first_word) else continue
      for from in starts {
        if not corrected[from..].starts_with(form) { continue }
        previous = leader_before(from, leaders, pairings)
        score = piece.worth(form) + (previous.map(it => pairings[it].score) else 0)
        pairings.push(Pairing { piece: i, from, to: from + form.size, score, previous })
      }
    }

    for added in first_new..pairings.size { rank(added, edit leaders, pairings) }
  }

  var chain = List<Pairing>(), link = leader_before(corrected.size, leaders, pairings)
  while link is some(at) {
    chain.push(pairings[at])
    link = pairings[at].previous
  }

  chain.reversed()
}

// The best chain that ends by this word. Each leader ends later than the last, and scores more.
fn leader_before(word: Size, leaders: [Size], pairings: [Pairing]) -> Size? {
  leaders[..leaders.partition_point(it => pairings[it].to <= word)].last()
}

// Makes a chain a leader if no other does as well in as few words, and drops those that it outdoes.
fn rank(added: Size, edit leaders: List<Size>, pairings: [Pairing]) {
  (to, score) = (pairings[added].to, pairings[added].score)
  if leader_before(to, leaders, pairings) is some(rival) and pairings[rival].score >= score {
    return
  }

  place = leaders.partition_point(it => pairings[it].to < to)
  leaders.remove_range(place, leaders.partition_point(it => pairings[it].score <= score))
  leaders.insert(place, added)
}

// Length counts most. Where two pieces could take the same words, an untouched one has the best
// right to them, and then one that put them on screen.
fn Piece.worth(self, form: [Text]) -> Int {
  bonus = if @heard == @shown { 2 } else if form == @shown { 1 } else { 0 }
  form.size * 4 + bonus
}
