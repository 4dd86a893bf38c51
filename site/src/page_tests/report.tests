// The figures and the findings together, where a wrong word is like a right one near it.
import test_tabs { css }
import ../rules/clause { Clause }
import ../rules/helpers { town }
import ./page_helpers { figures, open_program }

with test_tabs

const towns = [town, Clause { id: 2, heard: "made stone", replacement: "Maidstone" }]

test "a misheard word is counted once, and its clause starts as a replacement" {
  tab = open_program(towns, "0 says the the repairs", "says that the repairs", limit: 900)
  expect figures(tab)[..3] == ["0", "0", "75.0%"]
  expect tab.is_visible("1 left to fix") and tab.is_visible("75.0% as heard")
  expect tab.texts(css(".findings .verdict")) == ["Missed"]
  tab.click("Write clause for 0:00.3")
  expect tab.value("When it hears") == "the" and tab.value("Show instead") == "that"
}

test "both towns are fixed, though a word between them was heard late" {
  tab = open_program(
    towns,
    "0 Schools in made stone seven oaks and open on Monday",
    "Schools in Maidstone and Sevenoaks will open on Monday",
    limit: 900,
  )

  expect figures(tab)[..3] == ["2", "0", "77.8%"]
  expect tab.is_visible("2 left to fix") and tab.is_visible("44.4% as heard")
  expect tab.texts(css(".findings .verdict")) == ["Fixed", "Missed", "Fixed", "Missed"]
  expect tab.texts(css(".findings tbody tr > :nth-child(4)"))
    == ["Maidstone", "and", "Sevenoaks", "will"]
}

test "an hour of the same misheard line has one mistake to a line" {
  set_time_limit(3m)
  lines = List.filled_by(1800, i => "{2 * i} says the the repairs")
  tab = open_program(towns, lines.join("\n"), "says that the repairs\n".repeat(1800), limit: 900)
  expect figures(tab)[..3] == ["0", "0", "75.0%"]
  expect tab.is_visible("1800 left to fix") and tab.is_visible("75.0% as heard")
}
