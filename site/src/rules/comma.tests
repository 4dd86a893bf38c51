import ./helpers { pattern }
import ./words

const filler = pattern("um", "", takes_comma: true)

fn fate_of(patterns: [Pattern], ahead: Str, has_ended: Bool = false) -> Fate {
  fate(patterns, ["well"], words.phrase(ahead), has_ended)
}

test "a comma is in doubt until the next word comes, or its sentence ends" {
  patterns = [pattern("er", ""), filler]
  expect fate_of(patterns, "") == :in_doubt(1)
  expect fate_of(patterns, "um") == :goes
  expect fate_of(patterns, each("er", "no")) == :stays
  expect fate_of(patterns, "", has_ended: true) == :stays
}

test "it stays at once if no pattern could take it there" {
  unable = each(
    pattern("um", ""),
    pattern("um", "", never_after: ["well"], takes_comma: true),
    pattern("um", "", only_after: ["so"], takes_comma: true),
    Pattern { ..filler, only_at_start: true },
  )

  expect fate_of([unable], "") == :stays
}

test "it waits for the removal's exception" {
  patterns = [pattern("you know", "", never_before: ["that"], takes_comma: true)]
  expect fate_of(patterns, each("you", "you know")) == :in_doubt(0)
  expect fate_of(patterns, "you know that") == :stays
  expect fate_of(patterns, "you know cold") == :goes
  expect fate_of(patterns, "you know", has_ended: true) == :goes
}

test "it waits for a longer match only if that would treat it differently" {
  drink = pattern("um bongo", "Um Bongo")
  expect fate_of([filler, drink], "um") == :in_doubt(0)
  expect fate_of([filler, drink], "um bongo") == :stays
  expect fate_of([filler, pattern("um er", "", takes_comma: true)], "um") == :goes
}

test "it doesn't wait for a pattern that a higher one is sure to beat" {
  expect fate_of([pattern("um", ""), filler], "") == :stays
  expect fate_of([filler, pattern("um", "")], "") == :in_doubt(0)
  expect fate_of([pattern("um", "", never_before: ["no"]), filler], "") == :in_doubt(1)
}

test "a word loses a comma only if that's its last mark, and loses just the one" {
  (text, expected) = each(
    ("is,", "is"),
    ("是，", "是"),
    ("はい、", "はい"),
    ("نعم،", "نعم"),
    ("is ,", "is"),
    ("“no”,", "“no”"),
    ("Dr.,", "Dr."),
    ("is,,", "is,"),
  )

  expect without_comma(text) == expected

  kept = each("“no,”", "(no,)", "is, —", "is;", "1,000", ",")
  expect without_comma(kept) == kept
}
