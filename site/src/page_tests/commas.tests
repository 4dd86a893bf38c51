// What the page shows and reports where a removal takes the comma before it.
import test_tabs { BrowserTab, css, open_tab }
import ../rules/clause { Clause }
import ./page_helpers { captions_at, figures, open_elsewhere, open_program }

with test_tabs

const option = "Take the comma before it"

const filler = Clause { id: 1, heard: "um", takes_comma: true }

fn switch_option(tab: BrowserTab) {
  for step in ["Edit um → nothing", option, "Save"] { tab.click(step) }
}

test "a comma that goes is no fix or mistake, and the wait for it is a delay" {
  tab = open_program([filler], "0 It is, um, fine", "It is fine")
  expect captions_at(tab, 699) == "It" and tab.texts(css(".held mark")) == ["is,"]
  expect tab.is_visible("in case of um → nothing")
  expect captions_at(tab, 700) == "It is" and captions_at(tab, 1050) == "It is fine"
  expect tab.texts(css(".shown text")) == ["It", "is", "(nothing)", "fine"]
  expect figures(tab) == ["1", "0", "100%", "0.35 s", "1 of 4"]

  switch_option(tab)
  expect captions_at(tab, 350) == "It is," and captions_at(tab, 1050) == "It is, fine"
  expect figures(tab) == ["1", "0", "100%", "0.00 s", "0 of 4"]
}

test "a removal that ends a sentence leaves its ending marks in the comma's place" {
  tab = open_program([filler], "0 Is it, um? Yes, it is, um.")
  expect captions_at(tab, 2100) == "Is it? Yes, it is."
}

test "a replacement loses the comma that was heard, and keeps one that's typed" {
  clauses = [
    filler,
    Clause { id: 2, heard: "seven oaks", replacement: "Sevenoaks" },
    Clause { id: 3, heard: "so", replacement: "so," },
  ]

  tab = open_program(clauses, "0 In seven oaks, um, trees fell, and so um we left")
  expect captions_at(tab, 3500) == "In Sevenoaks trees fell, and so, we left"
}

test "a comma stays where an exception stops the removal" {
  clauses = [Clause { id: 1, heard: "you know", takes_comma: true, never_before: ["that"] }]
  tab = open_program(clauses, "0 It was, you know, cold. Well, you know that")
  expect captions_at(tab, 2800) == "It was cold. Well, you know that"
}

test "a comma stays where a longer match wins" {
  clauses = [filler, Clause { id: 2, heard: "um bongo", replacement: "Um Bongo" }]
  tab = open_program(clauses, "0 Tea, um bongo, um, and milk")
  expect captions_at(tab, 1750) == "Tea, Um Bongo and milk"
}

test "only the last mark of the word just before goes, and only in its own sentence" {
  (transcript, end, expected) = each(
    ("0 It is, um, er, fine", 1400, "It is fine"),
    ("0 It is, er, um, fine", 1400, "It is, fine"),
    (`0 He said "no," um, twice`, 1400, `He said "no," twice`),
    ("0 Well,\n0.5 - Um, no", 1200, "Well, - No"),
  )

  tab = open_program([filler, Clause { id: 2, heard: "er" }], transcript)
  expect captions_at(tab, end) == expected
}

test "the list shows the option, after a reload and from a file too" {
  tab = open_program([Clause { ..filler, takes_comma: false }], "0 It is, um, fine")
  expect tab.count(css(".clause small:not(.effect)")) == 0
  switch_option(tab)
  expect tab.texts(css(".clause small:not(.effect)")) == [option]
  tab.reload()
  expect tab.texts(css(".clause small:not(.effect)")) == [option]

  other = open_elsewhere(tab)
  expect other.texts(css(".clause small:not(.effect)")) == [option]
  expect captions_at(other, 1050) == "It is fine"
}

test "a clause that has a replacement can't be saved with the option" {
  tab = open_program([filler], "0 It is, um, fine")
  tab.click("Edit um → nothing")
  expect tab.is_checked(option)
  tab.type("Show instead", "uh")
  expect tab.is_disabled("Save")
  expect tab.is_visible("Only a clause that shows nothing can take the comma before it.")
  tab.click(option)
  expect not tab.is_disabled("Save")
}

// The limit runs out on the second comma, so that stays.
test "a draft's trial and the findings strike out each comma that goes" {
  tab = open_program([], "0 It is, um, fine,\n5 um, today", "It is fine today")
  tab.click("New clause")
  tab.type("When it hears", "um")
  expect tab.texts(css(".trial del")) == ["um,", "um,"]
  tab.click(option)
  expect tab.texts(css(".trial del")) == [",", "um,", "um,"]
  expect tab.texts(css(".trial .excerpt")) == ["It is, um, fine, um,", "um, fine, um, today"]
  tab.click("Save")
  expect tab.texts(css(".findings del")) == [",", "um,", "um,"]
}

test "a wrong word that shares the removal's finding is quoted without its comma" {
  tab = open_program([], "0 It is, um, fine", "It was good")
  tab.click("New clause")
  tab.type("When it hears", "um")
  expect not tab.is_checked(option) and tab.texts(css(".trial mark")) == ["is, fine"]
  tab.click(option)
  expect tab.texts(css(".trial mark")) == ["is fine"]
}

test "the sample's garden loses two commas and scores as before, until that's undone" {
  tab = open_tab("/")
  tab.click("Garden Hour")
  before = figures(tab)[..3]
  switch_option(tab)
  expect captions_at(tab, 6100) == "drive, and they need a great deal of water."
  expect captions_at(tab, 17_750).ends_with("My counsel is to prune them hard.")
  expect figures(tab)[..3] == before

  tab.click("Undo")
  expect captions_at(tab, 6100).ends_with("and they need, a great deal of water.")
  expect captions_at(tab, 17_750).ends_with("My counsel is to, prune them hard.")
}
