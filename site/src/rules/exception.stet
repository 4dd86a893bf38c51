// Looks for a forbidden phrase beside a match. It sees each of the words that a dash has run
// together, so "fell" starts the keys of "fell—and then" as it does those of "fell, and then".
import ./words

// What's left of a key after this word, if the key starts with it.
fn after_word(key: Str, word: Str) -> Str? {
  claim if key == word { result == "" } else { result is none or words.has_dash(key) }

  if key == word { return "" }
  if not words.has_dash(key) { return none }
  (first, rest) = words.split_first_part(key)
  if first == word { rest } else { none }
}

fn before_word(key: Str, word: Str) -> Str? {
  claim if key == word { result == "" } else { result is none or words.has_dash(key) }

  if key == word { return "" }
  if not words.has_dash(key) { return none }
  (rest, last) = words.split_last_part(key)
  if last == word { rest } else { none }
}

// Whether no dash has run words together in any of these keys.
pub spec fn stand_apart(keys: [Text]) -> Bool {
  every key in keys { not words.has_dash(key) }
}

pub fn is_at_end(keys: [Text], phrase: [Text]) -> Bool {
  claim if keys.ends_with(phrase) { result }
  claim if result and stand_apart(keys) { keys.ends_with(phrase) }

  var at = keys.size, rest: Str = ""
  for unsaid, word in reverse phrase {
    invariant if keys.ends_with(phrase) {
      rest.is_empty() and keys.size - at == phrase.size - unsaid
    }

    invariant if stand_apart(keys) { rest.is_empty() and keys[at..] == phrase[unsaid..] }

    if rest.is_empty() {
      if at == 0 { return false }
      at -= 1
      rest = keys[at]
    }

    rest = before_word(rest, word) else return false
  }

  true
}

// How many of the phrase's words are still to come after the keys, or none if they start with
// something else. `rest` is what's left of the key before them.
pub spec fn words_due(rest: Str, keys: [Text], phrase: [Text]) -> Int? {
  claim if result is some(count) { 0 <= count <= phrase.size }
  claim if rest.is_empty() and phrase.is_prefix_of(keys) { result == 0 }
  claim if rest.is_empty() and result == 0 and stand_apart(keys) { phrase.is_prefix_of(keys) }

  word = phrase.first() else return 0
  if not rest.is_empty() {
    return words_due(try after_word(rest, word), keys, phrase[1..])
  }

  next = keys.first() else return phrase.size
  words_due(try after_word(next, word), keys[1..], phrase[1..])
}

// This builds no list of parts, so it's proved to return, which the claims on matching rely on.
pub fn still_to_come(keys: [Text], phrase: [Text]) -> Int? {
  claim result == words_due("", keys, phrase)

  var at = 0, rest: Str = ""
  for said, word in phrase {
    invariant words_due(rest, keys[at..], phrase[said..]) == words_due("", keys, phrase)

    if rest.is_empty() {
      rest = keys.get(at) else return phrase.size - said
      at += 1
    }

    rest = try after_word(rest, word)
  }

  0
}

// Once the phrase has been found or ruled out, later keys don't change that.
pub proof fn stays_settled(rest: Str, arrived: [Text], keys: [Text], phrase: [Text]) {
  require arrived.is_prefix_of(keys)

  spec due = words_due(rest, arrived, phrase)
  claim if due is none or due == 0 { words_due(rest, keys, phrase) == due }

  if phrase.is_empty() { return }
  if not rest.is_empty() {
    if after_word(rest, phrase[0]) is some(left) { stays_settled(left, arrived, keys, phrase[1..]) }
  } else if arrived.size > 0 and after_word(arrived[0], phrase[0]) is some(left) {
    stays_settled(left, arrived[1..], keys[1..], phrase[1..])
  }
}

// The words that are due would finish the phrase.
pub proof fn can_be_finished(rest: Str, keys: [Text], phrase: [Text], count: Int) {
  require words_due(rest, keys, phrase) == count
  claim words_due(rest, keys + phrase[phrase.size - count..], phrase) == 0

  if phrase.is_empty() { return }
  if not rest.is_empty() {
    if after_word(rest, phrase[0]) is some(left) { can_be_finished(left, keys, phrase[1..], count) }
  } else if keys.is_empty() {
    can_be_finished("", keys, phrase[1..], count - 1)
  } else if after_word(keys[0], phrase[0]) is some(left) {
    can_be_finished(left, keys[1..], phrase[1..], count)
  }
}
