// What the page takes for punctuation, and what for part of a word, in matching and in the report.
import test_tabs { css }
import ../rules/clause { Clause }
import ../rules/helpers { town }
import ./page_helpers { captions_at, open_program, scores }

with test_tabs

test "the punctuation of other scripts is no mistake, but a sign is" {
  (heard, corrected, left, accuracy) = each(
    ("यह दिल्ली है", "यह दिल्ली है।", 0, "100%"),
    ("نعم كيف حالك", "نعم، كيف حالك؟", 0, "100%"),
    ("他 说 你好 再见", "他 说： 你好； （再见）", 0, "100%"),
    ("up 5 today", "up 5% today", 1, "66.7%"),
  )

  expect scores(open_program([], "0 {heard}", corrected)) == ["0", "{left} left to fix", accuracy]
}

test "a clause matches inside the punctuation of any script, and not across its sentences" {
  (heard, end, expected) = each(
    ("これ は 「橋」 です。", 1050, "これ は 「箸」 です。"),
    ("„Er sagte ‚seven oaks‘ heute“", 1400, "„Er sagte ‚Sevenoaks‘ heute“"),
    ("seven। oaks", 350, "seven। oaks"),
    ("seven؟ oaks", 350, "seven؟ oaks"),
  )

  tab = open_program([town, Clause { id: 2, heard: "橋", replacement: "箸" }], "0 {heard}")
  expect captions_at(tab, end) == expected
}

test "two hyphens that touch a word are punctuation" {
  copied = open_program([town], "0 In seven oaks and beyond", "In Sevenoaks-- and beyond")
  expect scores(copied) == ["1", "0 left to fix", "100%"]
  heard = open_program([town], "0 In seven oaks-- and beyond")
  expect captions_at(heard, 1400) == "In Sevenoaks-- and beyond"
}

test "hyphens that stand alone get no clause past its exception, and are no mistake" {
  heard = "seven oaks {each("-", "--")} fell"
  tab = open_program([Clause { ..town, never_before: ["fell"] }], "0 {heard}", "seven oaks fell")
  expect captions_at(tab, 1050) == heard
  expect tab.count(css(".findings .verdict")) == 0 and scores(tab) == ["0", "0 left to fix", "100%"]
}

test "a dash with no spaces around it gets no clause past its exception" {
  heard = "seven oaks fell—and then"
  tab = open_program([Clause { ..town, never_before: ["fell"] }], "0 {heard}")
  expect captions_at(tab, 1050) == heard
}

test "no punctuation gets a clause past its exception, but one hyphen makes another word" {
  (heard, end, expected) = each(
    ("Then seven oaks fell--and", 1050, "Then seven oaks fell--and"),
    ("Then seven oaks fell-- and", 1400, "Then seven oaks fell-- and"),
    ("‹Then seven oaks fell› today", 1400, "‹Then seven oaks fell› today"),
    ("Then seven oaks fell-runners came", 1400, "Then Sevenoaks fell-runners came"),
  )

  tab = open_program([Clause { ..town, never_before: ["fell"] }], "0 {heard}")
  expect captions_at(tab, end) == expected
}

test "a hyphen that touches a word is part of it" {
  tab = open_program([Clause { id: 1, heard: "5", replacement: "five" }], "0 it was -5")
  expect captions_at(tab, 700) == "it was -5"
}

test "a figure that has lost its leading point is a miss" {
  tab = open_program([], "0 rates rose 5 percent", "rates rose .5 percent")
  expect scores(tab) == ["0", "1 left to fix", "75.0%"]
}

test "Write clause keeps a figure's leading point" {
  tab = open_program([], "0 rates rose point five percent", "rates rose .5 percent")
  tab.click("Write clause for 0:00.7")
  expect tab.value("When it hears") == "point five" and tab.value("Show instead") == ".5"
  tab.click("Save")
  expect captions_at(tab, 1400) == "rates rose .5 percent"
  expect scores(tab) == ["1", "0 left to fix", "100%"]
}

test "a clause for a figure leaves one that has a leading point, but not one after an ellipsis" {
  five = Clause { id: 1, heard: "5", replacement: "five" }
  tab = open_program([five], "0 up .5 then (.5) then ...5 then 5.")
  expect captions_at(tab, 2450) == "up .5 then (.5) then ...five then five."
}
