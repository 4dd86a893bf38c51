// What the page makes of a project that an earlier version saved, whether it's stored or in a file.
import json
import test_tabs { BrowserTab, css, open_tab }
import ../rules/clause { Clause }
import ../rules/helpers { filler, town }
import ../rules/project { Program, Project }
import ./page_helpers { captions_at, open_file, open_program, stored_text }

with test_tabs

fn reopen_as_file(tab: BrowserTab) {
  file = stored_text(tab) else panic("it was stored")
  tab.store(:local, "project", none)
  open_file(tab, file)
}

test "an older clause with a hyphen for a condition is off until it's edited, stored or in a file" {
  tab = open_program([Clause { ..town, only_before: ["-"] }], "0 seven oaks - fell")
  if each(false, true) { reopen_as_file(tab) }
  switch = "Use seven oaks → Sevenoaks"
  expect captions_at(tab, 1050) == "seven oaks - fell"
  expect not tab.is_checked(switch) and tab.is_disabled(switch)
  expect tab.texts(css(".effect span")) == [
    "Switched off",
    "Edit it to switch it on. Clauses ignore punctuation, so “-” can’t be a condition.",
  ]

  tab.click("Edit seven oaks → Sevenoaks")
  expect tab.is_disabled("Save and switch on")
  tab.click("Remove: -")
  tab.click("Save and switch on")
  expect captions_at(tab, 1050) == "Sevenoaks - fell" and tab.is_enabled(switch)
}

test "an older clause that hears just another script's punctuation opens switched off" {
  tab = open_program([town, Clause { id: 2, heard: "।", replacement: "." }], "0 seven oaks ।")
  if each(false, true) { reopen_as_file(tab) }
  expect not tab.is_checked("Use । → .") and captions_at(tab, 350) == "Sevenoaks ।"
}

test "an older transcript with a fault after a carriage return opens, and says where that is" {
  tab = open_program([town], "0 in seven oaks\rthe rain fell")
  if each(false, true) { reopen_as_file(tab) }
  expect tab.is_visible(
    "The transcript can’t be read. Line 2 needs to begin with a time, such as 0:04.5."
  )

  tab.click("Edit the transcript")
  expect tab.value("Timed transcript") == "0 in seven oaks\nthe rain fell"
  tab.press("escape")
  expect tab.count(css("dialog")) == 0
}

// Opens a file from the sample. Its first clause hears these marks, and its second "um".
fn open_file_hearing(marks: Str) -> BrowserTab {
  programs = [Program { name: "News", transcript: "0 um yes" }]
  clauses = [Clause { id: 1, heard: marks }, filler]
  tab = open_tab("/")
  open_file(tab, json.encode(Project { programs, clauses, limit: 2000 }))
  tab
}

test "a file is refused if it has a clause that no version could have saved" {
  tab = open_file_hearing("...")
  expect tab.has_text(css(".toast"), "That isn’t a project file.")
  expect tab.texts(css(".channel")) == ["Evening News"] and tab.count(css(".clause")) == 6
  expect stored_text(tab) is none
}

test "a file's clause that was once allowed is switched off, and the next still matches" {
  tab = open_file_hearing("「」")
  expect not tab.is_checked("Use 「」 → nothing") and tab.is_checked("Use um → nothing")
  expect tab.texts(css(".clauses li:nth-child(2) .effect span")) == ["1 match"]
}
