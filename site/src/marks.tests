// What the page shows and reports where a transcript has apostrophes, dashes, other marks or odd
// line endings.
import test_tabs { BrowserTab, css }
import ./page_tests/page_helpers { captions_at, open_file, open_program, scores, stored_text }
import ./rules/clause { Clause }
import ./rules/helpers { town }

with test_tabs

fn reopen_as_file(tab: BrowserTab) {
  file = stored_text(tab) else panic("it was stored")
  tab.store(:local, "project", none)
  open_file(tab, file)
}

test "clauses that are written from the misses take their words' apostrophes" {
  corrected = "we're going home to get them, he said"
  tab = open_program([], "0 we're goin' home to get ’em, he said", corrected)
  tab.click("Write clause for 0:00.3")
  expect tab.value("When it hears") == "goin'" and tab.value("Show instead") == "going"
  tab.click("Save")
  tab.click("New clause")
  tab.type("When it hears", "'em")
  tab.type("Show instead", "them")
  tab.click("Save")
  expect captions_at(tab, 2450) == corrected
  expect scores(tab) == ["2", "0 left to fix", "100%"]
}

test "a clause takes just the apostrophe that it names, and matches without it too" {
  going = Clause { id: 2, heard: "goin'", replacement: "going" }
  tab = open_program([town, going], "0 'seven oaks' and 'get goin'' or goin, now")
  expect captions_at(tab, 2450) == "'Sevenoaks' and 'get going' or going, now"
}

test "hyphens that stand alone get no clause past its exception, and are no mistake" {
  heard = "seven oaks {each("-", "--")} fell"
  tab = open_program([Clause { ..town, never_before: ["fell"] }], "0 {heard}", "seven oaks fell")
  expect captions_at(tab, 1050) == heard
  expect tab.count(css(".findings .verdict")) == 0 and scores(tab) == ["0", "0 left to fix", "100%"]
}

test "a hyphen that touches a word is part of it" {
  tab = open_program([Clause { id: 1, heard: "5", replacement: "five" }], "0 it was -5")
  expect captions_at(tab, 700) == "it was -5"
}

test "a speaker's dash is shown with that speaker's words, and is no mistake" {
  srt = "1\n00:00:01,000 --> 00:00:02,000\n- Where?\n\n2\n00:00:05,000 --> 00:00:06,500\n- Seven oaks.\n"
  tab = open_program([town], srt, "Where? Sevenoaks.")
  expect [1499, 1500, 5999, 6000].map(time => captions_at(tab, time))
    == ["", "- Where?", "- Where?", "- Where? - Sevenoaks."]
  expect scores(tab) == ["1", "0 left to fix", "100%"]
}

test "an older clause with a hyphen for a condition is off until it's edited, stored or in a file" {
  tab = open_program([Clause { ..town, only_before: ["-"] }], "0 seven oaks - fell")
  if each(false, true) { reopen_as_file(tab) }
  switch = "Use seven oaks → Sevenoaks"
  expect captions_at(tab, 1050) == "seven oaks - fell"
  expect not tab.is_checked(switch) and tab.is_disabled(switch)
  expect tab.texts(css(".effect span")) == [
    "Switched off",
    "Edit it to switch it on. Clauses ignore punctuation, so “-” can’t be a condition.",
  ]

  tab.click("Edit seven oaks → Sevenoaks")
  expect tab.is_disabled("Save and switch on")
  tab.click("Remove: -")
  tab.click("Save and switch on")
  expect captions_at(tab, 1050) == "Sevenoaks - fell" and tab.is_enabled(switch)
}

test "a dash with no spaces around it gets no clause past its exception" {
  heard = "seven oaks fell—and then"
  tab = open_program([Clause { ..town, never_before: ["fell"] }], "0 {heard}")
  expect captions_at(tab, 1050) == heard
}

test "lines that end in a carriage return alone are lines" {
  corrected = "in Sevenoaks the rain fell good night"
  tab = open_program([town], "0 in seven oaks\r2 the rain fell\r4.5 good night\r", corrected)
  expect [1999, 2000, 4499, 4500, 4850].map(time => captions_at(tab, time)) == [
    "in Sevenoaks",
    "in Sevenoaks the",
    "in Sevenoaks the rain fell",
    "in Sevenoaks the rain fell good",
    corrected,
  ]

  expect scores(tab) == ["1", "0 left to fix", "100%"]
}

test "an older transcript with a fault after a carriage return opens, and says where that is" {
  tab = open_program([town], "0 in seven oaks\rthe rain fell")
  if each(false, true) { reopen_as_file(tab) }
  expect tab.is_visible(
    "The transcript can’t be read. Line 2 needs to begin with a time, such as 0:04.5."
  )

  tab.click("Edit the transcript")
  expect tab.value("Timed transcript") == "0 in seven oaks\nthe rain fell"
  tab.press("escape")
  expect tab.count(css("dialog")) == 0
}

test "an opening bracket isn't shown before its word" {
  tab = open_program([], "0 yes\n4 [ applause ]")
  expect [0, 4349, 4350].map(time => captions_at(tab, time)) == ["yes", "yes", "yes [ applause ]"]
}

test "a figure that has lost its leading point is a miss" {
  tab = open_program([], "0 rates rose 5 percent", "rates rose .5 percent")
  expect scores(tab) == ["0", "1 left to fix", "75.0%"]
}

test "Write clause keeps a figure's leading point" {
  tab = open_program([], "0 rates rose point five percent", "rates rose .5 percent")
  tab.click("Write clause for 0:00.7")
  expect tab.value("When it hears") == "point five" and tab.value("Show instead") == ".5"
  tab.click("Save")
  expect captions_at(tab, 1400) == "rates rose .5 percent"
  expect scores(tab) == ["1", "0 left to fix", "100%"]
}

test "a clause for a figure leaves one that has a leading point, but not one after an ellipsis" {
  five = Clause { id: 1, heard: "5", replacement: "five" }
  tab = open_program([five], "0 up .5 then (.5) then ...5 then 5.")
  expect captions_at(tab, 2450) == "up .5 then (.5) then ...five then five."
}

test "the punctuation of other scripts is no mistake, but a sign is" {
  (heard, corrected, left, accuracy) = each(
    ("यह दिल्ली है", "यह दिल्ली है।", 0, "100%"),
    ("نعم كيف حالك", "نعم، كيف حالك؟", 0, "100%"),
    ("他 说 你好 再见", "他 说： 你好； （再见）", 0, "100%"),
    ("up 5 today", "up 5% today", 1, "66.7%"),
  )

  expect scores(open_program([], "0 {heard}", corrected)) == ["0", "{left} left to fix", accuracy]
}

test "a clause matches inside the punctuation of any script, and not across its sentences" {
  (heard, end, expected) = each(
    ("これ は 「橋」 です。", 1050, "これ は 「箸」 です。"),
    ("„Er sagte ‚seven oaks‘ heute“", 1400, "„Er sagte ‚Sevenoaks‘ heute“"),
    ("seven। oaks", 350, "seven। oaks"),
    ("seven؟ oaks", 350, "seven؟ oaks"),
  )

  tab = open_program([town, Clause { id: 2, heard: "橋", replacement: "箸" }], "0 {heard}")
  expect captions_at(tab, end) == expected
}

test "an older clause that hears just another script's punctuation opens switched off" {
  tab = open_program([town, Clause { id: 2, heard: "।", replacement: "." }], "0 seven oaks ।")
  if each(false, true) { reopen_as_file(tab) }
  expect not tab.is_checked("Use । → .") and captions_at(tab, 350) == "Sevenoaks ।"
}

test "two hyphens that touch a word are punctuation" {
  copied = open_program([town], "0 In seven oaks and beyond", "In Sevenoaks-- and beyond")
  expect scores(copied) == ["1", "0 left to fix", "100%"]
  heard = open_program([town], "0 In seven oaks-- and beyond")
  expect captions_at(heard, 1400) == "In Sevenoaks-- and beyond"
}

test "no punctuation gets a clause past its exception, but one hyphen makes another word" {
  (heard, end, expected) = each(
    ("Then seven oaks fell--and", 1050, "Then seven oaks fell--and"),
    ("Then seven oaks fell-- and", 1400, "Then seven oaks fell-- and"),
    ("‹Then seven oaks fell› today", 1400, "‹Then seven oaks fell› today"),
    ("Then seven oaks fell-runners came", 1400, "Then Sevenoaks fell-runners came"),
  )

  tab = open_program([Clause { ..town, never_before: ["fell"] }], "0 {heard}")
  expect captions_at(tab, end) == expected
}
