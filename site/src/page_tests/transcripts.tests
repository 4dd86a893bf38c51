// When the page shows each word of a transcript, and which marks it shows with it.
import test_tabs
import ../rules/helpers { town }
import ./page_helpers { captions_at, open_program, scores }

with test_tabs

test "lines that end in a carriage return alone are lines" {
  corrected = "in Sevenoaks the rain fell good night"
  tab = open_program([town], "0 in seven oaks\r2 the rain fell\r4.5 good night\r", corrected)
  expect [1999, 2000, 4499, 4500, 4850].map(time => captions_at(tab, time)) == [
    "in Sevenoaks",
    "in Sevenoaks the",
    "in Sevenoaks the rain fell",
    "in Sevenoaks the rain fell good",
    corrected,
  ]

  expect scores(tab) == ["1", "0 left to fix", "100%"]
}

test "an opening bracket isn't shown before its word" {
  tab = open_program([], "0 yes\n4 [ applause ]")
  expect [0, 4349, 4350].map(time => captions_at(tab, time)) == ["yes", "yes", "yes [ applause ]"]
}

test "a speaker's dash is shown with that speaker's words, and is no mistake" {
  srt = "1\n00:00:01,000 --> 00:00:02,000\n- Where?\n\n2\n00:00:05,000 --> 00:00:06,500\n- Seven oaks.\n"
  tab = open_program([town], srt, "Where? Sevenoaks.")
  expect [1499, 1500, 5999, 6000].map(time => captions_at(tab, time))
    == ["", "- Where?", "- Where?", "- Where? - Sevenoaks."]
  expect scores(tab) == ["1", "0 left to fix", "100%"]
}
