// What the page shows and reports where a transcript has several sentences.
import test_tabs { css, open_tab }
import ./page_tests/page_helpers { figures, lines_at, open_program }
import ./rules/clause { Clause }
import ./rules/helpers { filler, town }

with test_tabs

test "a match doesn't cross a full stop, but crosses an ellipsis" {
  tab = open_program([town], "0 It was seven. Oaks fell in seven... oaks")
  expect [699, 700, 2450].map(time => lines_at(tab, time))
    == [["It was"], ["It was seven."], ["It was seven. Oaks fell in", "Sevenoaks"]]
  expect figures(tab).last() == "1 of 8"
}

test "an exception isn't waited for after a full stop, or broken by the next sentence" {
  tab = open_program(
    [Clause { ..town, never_before: ["fell"] }],
    "0 in seven oaks.\n3 Fell walkers",
  )
  expect [699, 700, 3350].map(time => lines_at(tab, time))
    == [["in"], ["in Sevenoaks."], ["in Sevenoaks. Fell walkers"]]
}

test "a word of another sentence neither meets a condition nor breaks one" {
  clauses = [
    Clause { id: 1, heard: "ton bridge", replacement: "Tonbridge", never_after: ["forty"] },
    Clause { id: 2, heard: "deal", replacement: "Deal", only_before: ["pier"] },
  ]

  tab = open_program(clauses, "0 He is forty. Ton bridge got a deal! Pier next")
  expect [2449, 2450, 3150].map(time => lines_at(tab, time)) == [
    ["He is forty. Tonbridge got a"],
    ["He is forty. Tonbridge got a", "deal!"],
    ["He is forty. Tonbridge got a", "deal! Pier next"],
  ]
}

test "the sample's sport no longer waits after its full stops" {
  tab = open_tab("/")
  tab.click("Saturday Sport")
  expect figures(tab)[3..] == ["0.70 s", "6 of 36"]
}

test "a clause can be kept to a sentence's start, and then can't have an Only after" {
  tab = open_program([], "0 Well, the well is dry. Well, we tried.")
  tab.click("New clause")
  tab.type("When it hears", "well")
  tab.click("Only at a sentence’s start")
  tab.click("Save")
  tab.reload()
  expect lines_at(tab, 2450) == ["The well is dry. We tried."]
  expect tab.texts(css(".clause small:not(.effect)")) == ["Only at a sentence’s start"]

  tab.click("Edit well → nothing")
  tab.type("Only after", "oh,")
  expect tab.is_disabled("Save")
  expect tab.is_visible(
    "Nothing comes before a sentence’s start, so this clause can’t have an “Only after”."
  )
}

test "a sentence keeps its capital, and is judged with it" {
  clauses = [
    filler,
    Clause { id: 3, heard: "counsel", replacement: "council" },
    Clause { id: 4, heard: "eye phone", replacement: "iPhone" },
  ]

  tab = open_program(
    clauses,
    "0 Counsel tax is up. Um, the Counsel agrees. Eye phone sales fell. Um, um, counsel rents rose. counsel says so",
    "Council tax is up. The council agrees. iPhone sales fell. Council rents rose. council says so",
  )

  expect [3850, 6650].map(time => lines_at(tab, time)) == [
    ["Council tax is up. The council", "agrees. iPhone sales fell."],
    ["Council rents rose. council says", "so"],
  ]

  expect figures(tab)[1..3] == ["0", "100%"]
  expect tab.is_visible("0 left to fix")
}

test "the next speaker's first word ends the wait, and a removed dash moves on" {
  srt = "1\n00:00:01,000 --> 00:00:04,000\n- At seven\n- Oaks fell\n\n2\n00:00:05,000 --> 00:00:06,500\n- Um, where?\n"
  tab = open_program([town, filler], srt)
  expect [2999, 3000, 5999, 6000].map(time => lines_at(tab, time)) == [
    ["- At"],
    ["- At seven - Oaks"],
    ["- At seven - Oaks fell"],
    ["- At seven - Oaks fell - Where?"],
  ]
}

test "a removal's full stop is added when it's heard, even to a full line" {
  tab = open_program([filler], "0 The storm has closed the highway um. Um. Is it, um? Yes")
  expect [1750, 2099, 2100, 2450, 3850].map(time => lines_at(tab, time)) == [
    ["The storm has closed the highway"],
    ["The storm has closed the highway"],
    ["The storm has closed the highway."],
    ["The storm has closed the highway."],
    ["The storm has closed the highway.", "Is it, Yes"],
  ]

  expect tab.texts(css(".shown text"))[5..8] == ["highway", "(only “.”)", "(nothing)"]
}

test "the trial offers no exception from another sentence" {
  heard = "It rained. Seven oaks came down"
  tab = open_program([town], "0 {heard}", heard)
  expect tab.texts(css(".findings .verdict")) == ["New mistake"]
  tab.click("Edit clause for 0:00.7")
  expect tab.texts(css(".trial button")) == ["Never before “came”"]
}

test "a miss that spans two sentences says so, and offers no clause" {
  (heard, note, offer) = each(
    ("made. Stone", "This spans two sentences, so no one clause can fix it.", ""),
    ("made stone.", "", "Write clause"),
  )

  tab = open_program([], "0 We left {heard} at noon", "We left Maidstone at noon")
  expect tab.texts(css(".findings .verdict")) == ["Missed"]
  expect tab.texts(css(".findings .late")).join("") == note
  expect tab.texts(css(".findings tbody tr > :last-child button")).join("") == offer
}

test "a misheard word that only gained a capital offers a clause, which fixes it" {
  tab = open_program([filler], "0 Um, counsel tax is up", "Council tax is up")
  tab.click("Write clause for 0:00.3")
  expect tab.value("When it hears") == "counsel" and tab.value("Show instead") == "Council"
  tab.click("Save")
  expect figures(tab)[..3] == ["2", "0", "100%"]
}

// The words come 70 pixels apart, and a mark is 12 pixels after its word.
test "the timeline marks each sentence's last word, and no abbreviation or ellipsis" {
  tab = open_program([town], "0 In seven oaks. Dr. Jones... went\n2.1 - Why")
  expect tab.count(css(".sentence-end")) == 3
  for (bundle, x) in [(2, "152"), (5, "362"), (6, "502")] {
    expect tab.attribute(css(".bundle:nth-child({bundle}) .sentence-end"), "x1") == x
  }
}

test "a program that doesn't follow its sentences is all one, until that's undone" {
  tab = open_program([town], "0 It was seven. Oaks fell in seven... oaks")
  tab.click("Edit program")
  expect tab.is_checked("Follow its sentences")
  tab.click("Follow its sentences")
  tab.click("Save")
  expect lines_at(tab, 2450) == ["It was Sevenoaks fell in", "Sevenoaks"]
  expect tab.count(css(".sentence-end")) == 1

  tab.click("Undo")
  expect lines_at(tab, 2450) == ["It was seven. Oaks fell in", "Sevenoaks"]
  tab.click("Redo")
  tab.reload()
  expect lines_at(tab, 2450) == ["It was Sevenoaks fell in", "Sevenoaks"]
}
