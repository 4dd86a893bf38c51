// Decides what becomes of the brackets, quotes and ending marks of words that are removed.
import ./punctuation { is_ending_mark }
import ./sentences
import ./words { Marked, Word }

// The `waiting` marks go to the next word shown, and the `gained` ones are added after the last.
pub type Leftovers { pub readonly waiting: List<Char>, pub readonly gained: List<Char> = [] }
  claim every char in @gained { may_be_gained(char) }

// All that a word on screen may gain: an ending mark, a closing bracket, or a quote that can close.
pub spec fn may_be_gained(char: Char) -> Bool {
  is_ending_mark(char) or (punctuation.is_enclosing(char) and not punctuation.always_opens(char))
}

// Brackets show which way they face. Most quotes don't, so they go by their side of the word.
fn Leftovers.place(edit self, char: Char, is_in_front: Bool) {
  claim @gained.filter(is_ending_mark) == (old @gained).filter(is_ending_mark)

  if is_ending_mark(char) or not punctuation.is_enclosing(char) { return }
  if punctuation.always_opens(char) or (is_in_front and not punctuation.always_closes(char)) {
    @waiting.push(char)
  } else if @waiting.find_last_where(it => punctuation.are_pair(it, char)) is some(at) {
    // This pair holds only removed words, and goes with them.
    _ = @waiting.remove(at)
  } else {
    @gained.push(char)
  }
}

fn Leftovers.add(edit self, removed: Word, keeps_ending: Bool) {
  spec due = sentences.ending_marks(removed)
  claim @gained.filter(is_ending_mark)
    == (old @gained).filter(is_ending_mark) + (if keeps_ending { due } else { [] })

  Marked { opening, inner, .. } = words.split_marks(removed.text)
  for char in opening.chars { @place(char, is_in_front: true) }

  // A pair may begin or end inside the word, as in "word(s)".
  for char in inner.chars {
    if punctuation.always_opens(char) or punctuation.always_closes(char) {
      @place(char, is_in_front: false)
    }
  }

  for char in sentences.closing_marks(removed) {
    if not is_ending_mark(char) {
      @place(char, is_in_front: false)
    } else if keeps_ending {
      @gained.push(char)
    }
  }
}

// `waiting` has what the removals just before this one have left for the next word.
pub fn left_by(removed: [Word], waiting: [Char], keeps_ending: Bool) -> Leftovers {
  claim result.gained.filter(is_ending_mark)
    == if keeps_ending and removed.last() is some(word) { sentences.ending_marks(word) } else { [] }

  var left = Leftovers { waiting }
  last = removed.last() else return left
  for word in removed[..removed.size - 1] {
    invariant left.gained.filter(is_ending_mark).is_empty()

    left.add(word, keeps_ending: false)
  }

  left.add(last, keeps_ending)
  left
}
