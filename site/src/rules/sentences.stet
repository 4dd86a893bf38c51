// Finds where a transcript's sentences end. It sees only the heard words, and no clause.
import unicode
import ./punctuation { is_hyphen }
import ./words { Marked, Word, is_in_order }

// What follows a full stop at the start of these marks, unless it begins an ellipsis.
fn after_stop(marks: Str) -> Str? {
  rest = try marks.strip_prefix(".")
  if rest.starts_with(".") { none } else { rest }
}

// Whether a full stop touches the end of a text's words.
pub fn has_touching_stop(text: Str) -> Bool {
  after_stop(words.split_marks(text).closing) is not none
}

// A word such as "네" is one letter too, but its script has no capitals, and so no initials.
fn is_initial(text: Str) -> Bool {
  text.char_count() == 1
    and text.chars.all(char => unicode.is_upper(char) or unicode.is_lower(char))
}

fn has_abbreviation_stop(text: Str, listed: [Text]) -> Bool {
  if not has_touching_stop(text) { return false }
  key = words.key(text)
  last = words.split_last_part(key).1
  listed.has(key) or listed.has(last) or last.split('.').list().all(is_initial)
}

// Whether the dot between these marks is one of several. A single space doesn't part single dots,
// but "seven. ..." has a full stop and then an ellipsis.
fn is_in_ellipsis(before: Str, after: Str) -> Bool {
  before.ends_with(".")
    or after.starts_with(".")
    or (before.ends_with(". ") and not before.ends_with(".. "))
    or (after.starts_with(" .") and not after.starts_with(" .."))
}

// A word's closing marks, without the dots of an ellipsis or an abbreviation's stop.
pub fn closing_marks(word: Word) -> List<Char> {
  closing = words.split_marks(word.text).closing
  var found = List<Char>(), passed = "", rest = closing
  if word.has_abbreviation_stop { rest = after_stop(closing) else closing }
  loop {
    (undotted, after_dot) = rest.cut('.')
    for char in undotted.chars { found.push(char) }

    rest = after_dot else return found
    passed.add(undotted)
    if not is_in_ellipsis(passed, rest) { found.push('.') }
    passed.add(".")
  }
}

// Those of a word's closing marks that end a sentence.
pub fn ending_marks(word: Word) -> List<Char> {
  closing_marks(word).filter(punctuation.is_ending_mark)
}

// The lone hyphens that go with a text's first word. It's empty if there are none.
pub fn speakers_dash(text: Str) -> Text {
  Marked { opening, inner, .. } = words.split_marks(text)
  lone = if inner.is_empty() {
    opening
  } else {
    unicode.split_suffix_where(opening, char => char != ' ').0
  }

  words.tidy(unicode.split_where(lone, char => not is_hyphen(char)).join(" "))
}

// Marks a transcript's sentences. Unless they're followed, it's all one, which its last word ends.
pub fn marked(heard: [Word], abbreviations: [Text], is_followed: Bool) -> List<Word> {
  proved require is_in_order(heard)
  claim result.size == heard.size and is_in_order(result)
  claim every i, word in result { word.text == heard[i].text and word.at == heard[i].at }
  claim every i, word in result {
    word.ends_sentence == (i == heard.size - 1 or (is_followed and ending_marks(word).size > 0))
      and word.interrupts == (is_followed and speakers_dash(word.text) != "")
  }

  listed = abbreviations.map(it => words.key(it))
  List.filled_by(heard.size, i => {
    word = Word { ..heard[i], has_abbreviation_stop: has_abbreviation_stop(heard[i].text, listed) }
    Word {
      ..word,
      ends_sentence: i == heard.size - 1 or (is_followed and not ending_marks(word).is_empty()),
      interrupts: is_followed and not speakers_dash(word.text).is_empty(),
    }
  })
}

// Whether a sentence begins or ends just before the word at this position.
pub fn is_break(heard: [Word], at: Size) -> Bool {
  at == 0 or at >= heard.size or heard[at - 1].ends_sentence or heard[at].interrupts
}

// Whether the words `start..to` begin a sentence, and are all in it.
pub spec fn are_in_one(heard: [Word], start: Int, to: Int) -> Bool {
  0 <= start <= to <= heard.size
    and (start == 0
      or start < heard.size and (heard[start - 1].ends_sentence or heard[start].interrupts))
    and every at in start + 1..to { not heard[at - 1].ends_sentence and not heard[at].interrupts }
}

// The position just after the sentence that has this word.
pub fn end_of(heard: [Word], word: Size) -> Size {
  require word < heard.size
  claim word < result <= heard.size and is_break(heard, result)
  claim every at in word + 1..result { not is_break(heard, at) }

  var end = word + 1
  while not is_break(heard, end) { end += 1 }

  end
}
