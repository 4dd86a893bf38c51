// What the page shows where removed words had brackets, quotes, a capital, a speaker's dash or
// ending marks.
import test_tabs { css }
import ../rules/clause { Clause }
import ../rules/helpers { filler, town }
import ./page_helpers { captions_at, figures, lines_at, open_program }

with test_tabs

fn last_captions(heard: Str, takes_comma: Bool) -> Text {
  tab = open_program([Clause { ..filler, takes_comma }], "0 {heard}")
  captions_at(tab, heard.bytes.count(byte => byte == ' ') * 350)
}

test "a removal leaves its brackets and quotes, but for a pair that holds nothing else" {
  (heard, expected) = each(
    (`"Um, no," she said`, `"No," she said`),
    ("It was (um fine) today", "It was (fine) today"),
    ("It was (fine um) today", "It was (fine) today"),
    ("It was (um, um) fine", "It was fine"),
    (`It was ("um" fine)`, "It was (fine)"),
  )

  expect last_captions(heard, false) == expected
}

test "a word gains its bracket at the removal's time, and that's no mistake" {
  tab = open_program([filler], "0 It was (fine um) today", "It was (fine) today")
  expect [699, 700, 1049, 1050].map(time => captions_at(tab, time))
    == ["It was", "It was (fine", "It was (fine", "It was (fine)"]
  expect tab.texts(css(".shown text")) == ["It", "was", "(fine", "(only “)”)", "today"]
  expect figures(tab)[..3] == ["1", "0", "100%"]
}

test "a removal that takes a comma leaves its quotes, and ends a sentence after others" {
  (heard, expected) = each(
    (`He said, "Um, no."`, `He said "no."`),
    (`He said "no, um." Then he left`, `He said "no." Then he left`),
    ("Is it the boys', um? Yes", "Is it the boys'? Yes"),
    (`He said "no", um.`, `He said "no".`),
    (`He said "no," um.`, `He said "no,"`),
  )

  expect last_captions(heard, true) == expected
}

test "a sentence keeps its capital, and is judged with it" {
  clauses = [
    filler,
    Clause { id: 3, heard: "counsel", replacement: "council" },
    Clause { id: 4, heard: "eye phone", replacement: "iPhone" },
  ]

  tab = open_program(
    clauses,
    "0 Counsel tax is up. Um, the Counsel agrees. Eye phone sales fell. Um, um, counsel rents rose. counsel says so",
    "Council tax is up. The council agrees. iPhone sales fell. Council rents rose. council says so",
  )

  expect [3850, 6650].map(time => lines_at(tab, time)) == [
    ["Council tax is up. The council", "agrees. iPhone sales fell."],
    ["Council rents rose. council says", "so"],
  ]

  expect figures(tab)[1..3] == ["0", "100%"]
  expect tab.is_visible("0 left to fix")
}

test "a misheard word that only gained a capital offers a clause, which fixes it" {
  tab = open_program([filler], "0 Um, counsel tax is up", "Council tax is up")
  tab.click("Write clause for 0:00.3")
  expect tab.value("When it hears") == "counsel" and tab.value("Show instead") == "Council"
  tab.click("Save")
  expect figures(tab)[..3] == ["2", "0", "100%"]
}

test "the next speaker's first word ends the wait, and a removed dash moves on" {
  srt = "1\n00:00:01,000 --> 00:00:04,000\n- At seven\n- Oaks fell\n\n2\n00:00:05,000 --> 00:00:06,500\n- Um, where?\n"
  tab = open_program([town, filler], srt)
  expect [2999, 3000, 5999, 6000].map(time => lines_at(tab, time)) == [
    ["- At"],
    ["- At seven - Oaks"],
    ["- At seven - Oaks fell"],
    ["- At seven - Oaks fell - Where?"],
  ]
}

test "a removal's full stop is added when it's heard, even to a full line" {
  tab = open_program([filler], "0 The storm has closed the highway um. Um. Is it, um? Yes")
  expect [1750, 2099, 2100, 2450, 3850].map(time => lines_at(tab, time)) == [
    ["The storm has closed the highway"],
    ["The storm has closed the highway"],
    ["The storm has closed the highway."],
    ["The storm has closed the highway."],
    ["The storm has closed the highway.", "Is it, Yes"],
  ]

  expect tab.texts(css(".shown text"))[5..8] == ["highway", "(only “.”)", "(nothing)"]
}

test "a removal's dash, quotes, capital and ending marks all go to the replacements beside it" {
  clauses = [
    town,
    Clause { ..filler, takes_comma: true },
    Clause { id: 3, heard: "dr.", replacement: "doctor" },
  ]

  tab = open_program(clauses, "0 Yes.\n1 - \"Um, dr. Lee of seven oaks, um?\"")
  expect [1699, 1700, 3449, 3450].map(time => captions_at(tab, time))
    == ["Yes.", `Yes. - "Doctor`, `Yes. - "Doctor Lee of`, `Yes. - "Doctor Lee of Sevenoaks?"`]

  expect figures(tab) == ["0.70 s", "2 of 8"]
}

test "quotes around just a removal go with it, and its capital and full stop stay" {
  (heard, expected) = each((`"Um," he said.`, "He said."), (`She said "um".`, "She said."))
  expect last_captions(heard, takes_comma: each(false, true)) == expected
}

test "a removal's bracket follows the comma before it, unless it takes that" {
  (takes_comma, expected) = each((false, "It was (fine,) today"), (true, "It was (fine) today"))
  expect last_captions("It was (fine, um) today", takes_comma) == expected
}
