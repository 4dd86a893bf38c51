// The fewest words that must be replaced, added or removed to make the corrected copy.
import ./edit_table { Table }

// The fewest changes that turn the captions' last `i` words into the copy's last `j`.
pub spec fn fewest(captions: [Text], corrected: [Text], i: Int, j: Int) -> Int {
  claim if i >= 0 and j >= 0 { result >= (i - j).abs() }
  decreases max(i, 0) + max(j, 0)

  if i <= 0 or j <= 0 { return max(i, j) }
  is_same = captions.get(captions.size - i) == corrected.get(corrected.size - j)
  by_pairing = fewest(captions, corrected, i - 1, j - 1) + (if is_same { 0 } else { 1 })
  by_removing = fewest(captions, corrected, i - 1, j) + 1
  by_adding = fewest(captions, corrected, i, j - 1) + 1
  min(by_pairing, min(by_removing, by_adding))
}

// How many words have to be replaced, added or removed to turn the captions into the copy.
pub fn word_errors(captions: [Text], corrected: [Text]) -> Int {
  claim result == fewest(captions, corrected, captions.size, corrected.size)

  Table(captions, corrected).changes
}

// Whether the places are in order and within so many words, with none taken twice.
pub spec fn are_in_order(places: [Size?], word_count: Int) -> Bool {
  every later in 0..places.size {
    if places[later] is some(place) {
      place < word_count and every earlier in 0..later {
        if places[earlier] is some(other) { other < place }
      }
    }
  }
}

// Lines the texts up with the fewest changes, and gives the place in the copy of each word of the
// captions that needs none. It goes from the start, and in a tie it goes on pairing words, or goes
// on changing them, so that a passage which one text leaves out stays whole.
pub fn partners(captions: [Text], corrected: [Text]) -> List<Size?> {
  claim result.size == captions.size and are_in_order(result, corrected.size)

  costs = Table(captions, corrected)
  var found: List<Size?> = List.filled(captions.size, none)
  var at = 0, word = 0, left = costs.changes, follows_pair = true
  while at < captions.size and word < corrected.size {
    invariant found.size == captions.size and are_in_order(found, min(word, corrected.size))
    invariant every rest in at..found.size { found[rest] is none }

    change = if follows_pair and captions[at] == corrected[word] {
      none
    } else {
      (i, j) = (captions.size - at, corrected.size - word)
      Change.all.first_where(it => costs.cell(i - it.takes, j - it.gives) == left - 1)
    }

    if change is some(made) {
      (at, word, left) = (at + made.takes, word + made.gives, left - 1)
    } else {
      found[at] = word
      (at, word) = (at + 1, word + 1)
    }

    follows_pair = change is none
  }

  found
}

// In a tie the first is chosen. Replacing is last, since it leaves the fewest words to pair.
table Change | takes: Int | gives: Int {
  remove     | 1          | 0
  add        | 0          | 1
  replace    | 1          | 1
}
