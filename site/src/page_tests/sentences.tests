// What the page shows and reports where a transcript has several sentences.
import test_tabs { css, open_tab }
import ../rules/clause { Clause }
import ../rules/helpers { town }
import ./page_helpers { figures, lines_at, open_program }

with test_tabs

test "a match doesn't cross a full stop, but crosses an ellipsis" {
  tab = open_program([town], "0 It was seven. Oaks fell in seven... oaks")
  expect [699, 700, 2450].map(time => lines_at(tab, time))
    == [["It was"], ["It was seven."], ["It was seven. Oaks fell in", "Sevenoaks"]]
  expect figures(tab).last() == "1 of 8"
}

test "an exception isn't waited for after a full stop, or broken by the next sentence" {
  tab = open_program(
    [Clause { ..town, never_before: ["fell"] }],
    "0 in seven oaks.\n3 Fell walkers",
  )
  expect [699, 700, 3350].map(time => lines_at(tab, time))
    == [["in"], ["in Sevenoaks."], ["in Sevenoaks. Fell walkers"]]
}

test "a word of another sentence neither meets a condition nor breaks one" {
  clauses = [
    Clause { id: 1, heard: "ton bridge", replacement: "Tonbridge", never_after: ["forty"] },
    Clause { id: 2, heard: "deal", replacement: "Deal", only_before: ["pier"] },
  ]

  tab = open_program(clauses, "0 He is forty. Ton bridge got a deal! Pier next")
  expect [2449, 2450, 3150].map(time => lines_at(tab, time)) == [
    ["He is forty. Tonbridge got a"],
    ["He is forty. Tonbridge got a", "deal!"],
    ["He is forty. Tonbridge got a", "deal! Pier next"],
  ]
}

test "the sample's sport no longer waits after its full stops" {
  tab = open_tab("/")
  tab.click("Saturday Sport")
  expect figures(tab)[3..] == ["0.70 s", "6 of 36"]
}

test "a clause can be kept to a sentence's start, and then can't have an Only after" {
  tab = open_program([], "0 Well, the well is dry. Well, we tried.")
  tab.click("New clause")
  tab.type("When it hears", "well")
  tab.click("Only at a sentence’s start")
  tab.click("Save")
  tab.reload()
  expect lines_at(tab, 2450) == ["The well is dry. We tried."]
  expect tab.texts(css(".clause small:not(.effect)")) == ["Only at a sentence’s start"]

  tab.click("Edit well → nothing")
  tab.type("Only after", "oh,")
  expect tab.is_disabled("Save")
  expect tab.is_visible(
    "Nothing comes before a sentence’s start, so this clause can’t have an “Only after”."
  )
}

test "the trial offers no exception from another sentence" {
  heard = "It rained. Seven oaks came down"
  tab = open_program([town], "0 {heard}", heard)
  expect tab.texts(css(".findings .verdict")) == ["New mistake"]
  tab.click("Edit clause for 0:00.7")
  expect tab.texts(css(".trial button")) == ["Never before “came”"]
}

test "a miss that spans two sentences says so, and offers no clause" {
  (heard, note, offer) = each(
    ("made. Stone", "This spans two sentences, so no one clause can fix it.", ""),
    ("made stone.", "", "Write clause"),
  )

  tab = open_program([], "0 We left {heard} at noon", "We left Maidstone at noon")
  expect tab.texts(css(".findings .verdict")) == ["Missed"]
  expect tab.texts(css(".findings .caveat")).join("") == note
  expect tab.texts(css(".findings tbody tr > :last-child button")).join("") == offer
}

// The words come 70 pixels apart, and a mark is 12 pixels after its word.
test "the timeline marks each sentence's last word, and no abbreviation or ellipsis" {
  tab = open_program([town], "0 In seven oaks. Dr. Jones... went\n2.1 - Why")
  expect tab.count(css(".sentence-end")) == 3
  for (bundle, x) in [(2, "152"), (5, "362"), (6, "502")] {
    expect tab.attribute(css(".bundle:nth-child({bundle}) .sentence-end"), "x1") == x
  }
}

test "a program that doesn't follow its sentences is all one, until that's undone" {
  tab = open_program([town], "0 It was seven. Oaks fell in seven... oaks")
  tab.click("Edit program")
  expect tab.is_checked("Follow its sentences")
  tab.click("Follow its sentences")
  tab.click("Save")
  expect lines_at(tab, 2450) == ["It was Sevenoaks fell in", "Sevenoaks"]
  expect tab.count(css(".sentence-end")) == 1

  tab.click("Undo")
  expect lines_at(tab, 2450) == ["It was seven. Oaks fell in", "Sevenoaks"]
  tab.click("Redo")
  tab.reload()
  expect lines_at(tab, 2450) == ["It was Sevenoaks fell in", "Sevenoaks"]
}
