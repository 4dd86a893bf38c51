// What the page shows where a removed word has brackets or quotes, or ends a sentence after them.
import test_tabs { css }
import ./page_tests/page_helpers { captions_at, figures, open_program }
import ./rules/clause { Clause }
import ./rules/helpers { filler }

with test_tabs

fn last_captions(heard: Str, takes_comma: Bool) -> Text {
  tab = open_program([Clause { ..filler, takes_comma }], "0 {heard}")
  captions_at(tab, heard.bytes.count(byte => byte == ' ') * 350)
}

test "a removal leaves its brackets and quotes, but for a pair that holds nothing else" {
  (heard, expected) = each(
    (`"Um, no," she said`, `"No," she said`),
    ("It was (um fine) today", "It was (fine) today"),
    ("It was (fine um) today", "It was (fine) today"),
    ("It was (um, um) fine", "It was fine"),
    (`It was ("um" fine)`, "It was (fine)"),
  )

  expect last_captions(heard, false) == expected
}

test "a word gains its bracket at the removal's time, and that's no mistake" {
  tab = open_program([filler], "0 It was (fine um) today", "It was (fine) today")
  expect [699, 700, 1049, 1050].map(time => captions_at(tab, time))
    == ["It was", "It was (fine", "It was (fine", "It was (fine)"]
  expect tab.texts(css(".shown text")) == ["It", "was", "(fine", "(only “)”)", "today"]
  expect figures(tab)[..3] == ["1", "0", "100%"]
}

test "a removal that takes a comma leaves its quotes, and ends a sentence after others" {
  (heard, expected) = each(
    (`He said, "Um, no."`, `He said "no."`),
    (`He said "no, um." Then he left`, `He said "no." Then he left`),
    ("Is it the boys', um? Yes", "Is it the boys'? Yes"),
    (`He said "no", um.`, `He said "no".`),
    (`He said "no," um.`, `He said "no,"`),
  )

  expect last_captions(heard, true) == expected
}
