import ./captioner { replay }
import ./helpers { captions, pattern, typed_out }
import ./sentences
import ./transcript
import ./words

const filler = pattern("um", "", takes_comma: true)

fn fate_of(patterns: [Pattern], ahead: Str, has_ended: Bool = false) -> Fate {
  fate(patterns, ["well"], words.phrase(ahead), has_ended)
}

test "a comma is in doubt until the next word comes, or its sentence ends" {
  patterns = [pattern("er", ""), filler]
  expect fate_of(patterns, "") == :in_doubt(1)
  expect fate_of(patterns, "um") == :goes
  expect fate_of(patterns, each("er", "no")) == :stays
  expect fate_of(patterns, "", has_ended: true) == :stays
}

test "it stays at once if no pattern could take it there" {
  unable = each(
    pattern("um", ""),
    pattern("um", "", never_after: ["well"], takes_comma: true),
    pattern("um", "", only_after: ["so"], takes_comma: true),
    Pattern { ..filler, only_at_start: true },
  )

  expect fate_of([unable], "") == :stays
}

test "it waits for the removal's exception" {
  patterns = [pattern("you know", "", never_before: ["that"], takes_comma: true)]
  expect fate_of(patterns, each("you", "you know")) == :in_doubt(0)
  expect fate_of(patterns, "you know that") == :stays
  expect fate_of(patterns, "you know cold") == :goes
  expect fate_of(patterns, "you know", has_ended: true) == :goes
}

test "it waits for a longer match only if that would treat it differently" {
  drink = pattern("um bongo", "Um Bongo")
  expect fate_of([filler, drink], "um") == :in_doubt(0)
  expect fate_of([filler, drink], "um bongo") == :stays
  expect fate_of([filler, pattern("um er", "", takes_comma: true)], "um") == :goes
}

test "it doesn't wait for a pattern that a higher one is sure to beat" {
  expect fate_of([pattern("um", ""), filler], "") == :stays
  expect fate_of([filler, pattern("um", "")], "") == :in_doubt(0)
  expect fate_of([pattern("um", "", never_before: ["no"]), filler], "") == :in_doubt(1)
}

test "a word loses a comma only if that's its last mark, and loses just the one" {
  (text, expected) = each(
    ("is,", "is"),
    ("是，", "是"),
    ("はい、", "はい"),
    ("نعم،", "نعم"),
    ("is ,", "is"),
    ("“no”,", "“no”"),
    ("Dr.,", "Dr."),
    ("is,,", "is,"),
  )

  expect without_comma(text) == expected

  kept = each("“no,”", "(no,)", "is, —", "is;", "1,000", ",")
  expect without_comma(kept) == kept
}

const tidy_habits = [
  pattern("um", "", takes_comma: true),
  pattern("er", ""),
  pattern("you know", "", never_before: ["that"], takes_comma: true),
  pattern("um bongo", "Um Bongo"),
  pattern("seven oaks", "Sevenoaks"),
  pattern("so", "so,"),
  pattern("nope", "“no”,"),
]

test "a removal takes the comma of the word heard just before it" {
  (heard, expected) = each(
    ("是， um 好、 um fine", "是 好 fine"),
    ("it is , um , fine", "it is fine"),
    ("“no”, um, twice", "“no” twice"),
    ("(no,) um, twice", "(no,) twice"),
    ("it is, - um, fine", "it is, - fine"),
    ("and so, um, we left", "and so, we left"),
    ("“nope”, um, twice", "“no”, twice"),
    ("(and so), um, we left", "(and so,) we left"),
    ("Er, well, um, no", "Well no"),
    ("is it, um, er? Yes", "is it? Yes"),
    ("he said “no”, um. Yes", "he said “no”. Yes"),
    ("nuts etc., um, yes", "nuts etc., yes"),
    ("ask Dr., um, Who", "ask Dr. Who"),
  )

  spoken = sentences.marked(transcript.read("0 {heard}"), ["Dr"], true)
  expect typed_out(replay(tidy_habits, 2000, spoken).shown) == expected
}

test "a word is held until its comma is settled, and keeps it if the limit comes first" {
  (limit, heard, expected) = each(
    (500, "is,@0 you@200 know@400 it@500", "is@500 @500 it@500"),
    (500, "is,@0 you@200 know@400 it@501", "is,@500 @501 it@501"),
    (500, "is,@0 you@200 know@400 that@600", "is,@500 you@600 know@600 that@600"),
    (500, "is,@0 you@200 know@400 it@701", "is,@500 you@700 know@700 it@701"),
    (500, "tea,@0 um@300 bongo@600", "tea,@500 Um Bongo@600"),
    (500, "tea,@0 um@300 milk@900", "tea,@500 @800 milk@900"),
    (500, "seven@0 oaks,@300 um@600", "Sevenoaks,@500 @600"),
    (500, "is,@0 fine@100 is@200 fine,@300", "is,@100 fine@100 is@200 fine,@300"),
    (0, "is,@0 um@1", "is,@0 @1"),
  )

  expect captions(tidy_habits, limit, heard) == expected
}

test "a comma follows the words after it if their limit runs out with its own" {
  expect captions(tidy_habits, 500, "tea,@0 um@0 bongo@501") == "tea@500 @500 bongo@501"
  expect captions(tidy_habits, 500, "tea,@0 um@0 bongo@500") == "tea,@500 Um Bongo@500"
  expect captions(tidy_habits, 0, "is,@0 you@0 know@0 it@1") == "is,@0 you@0 know@0 it@1"
}

test "a comma that's typed in a replacement, or is removed, isn't waited on" {
  expect captions(tidy_habits, 500, "so,@0 er,@100 um@200") == "so,@0 @100 @200"
}
