// The figures and the findings together, where a wrong word is like a right one near it.
import json
import test_tabs { BrowserTab, css, open_blank_tab }
import ./rules/clause { Clause }
import ./rules/project { Program, Project }

with test_tabs

fn open_report(transcript: Str, corrected: Str) -> BrowserTab {
  clauses = [
    Clause { id: 1, heard: "seven oaks", replacement: "Sevenoaks" },
    Clause { id: 2, heard: "made stone", replacement: "Maidstone" },
  ]

  program = Program { name: "News", transcript, corrected }
  tab = open_blank_tab()
  tab.store(:local, "project", json.encode(Project { programs: [program], clauses, limit: 900 }))
  tab.visit("/")
  tab
}

test "a misheard word is counted once, and its clause starts as a replacement" {
  tab = open_report("0 says the the repairs", "says that the repairs")
  expect tab.texts(css(".scores .figure"))[..3] == ["0", "0", "75.0%"]
  expect tab.is_visible("1 left to fix") and tab.is_visible("75.0% as heard")
  expect tab.texts(css(".findings .verdict")) == ["Missed"]
  tab.click("Write clause for 0:00.3")
  expect tab.value("When it hears") == "the" and tab.value("Show instead") == "that"
}

test "both towns are fixed, though a word between them was heard late" {
  tab = open_report(
    "0 Schools in made stone seven oaks and open on Monday",
    "Schools in Maidstone and Sevenoaks will open on Monday",
  )

  expect tab.texts(css(".scores .figure"))[..3] == ["2", "0", "77.8%"]
  expect tab.is_visible("2 left to fix") and tab.is_visible("44.4% as heard")
  expect tab.texts(css(".findings .verdict")) == ["Fixed", "Missed", "Fixed", "Missed"]
  expect tab.texts(css(".findings tbody tr > :nth-child(4)"))
    == ["Maidstone", "and", "Sevenoaks", "will"]
}

test "an hour of the same misheard line has one mistake to a line" {
  set_time_limit(3m)
  lines = List.filled_by(1800, i => "{2 * i} says the the repairs")
  tab = open_report(lines.join("\n"), "says that the repairs\n".repeat(1800))
  expect tab.texts(css(".scores .figure"))[..3] == ["0", "0", "75.0%"]
  expect tab.is_visible("1800 left to fix") and tab.is_visible("75.0% as heard")
}
