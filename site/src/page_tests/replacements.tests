// Which of the marks around the heard words go with them when they're replaced.
import test_tabs
import ../rules/clause { Clause }
import ../rules/helpers { town }
import ./page_helpers { captions_at, open_program, scores }

with test_tabs

test "clauses that are written from the misses take their words' apostrophes" {
  corrected = "we're going home to get them, he said"
  tab = open_program([], "0 we're goin' home to get ’em, he said", corrected)
  tab.click("Write clause for 0:00.3")
  expect tab.value("When it hears") == "goin'" and tab.value("Show instead") == "going"
  tab.click("Save")
  tab.click("New clause")
  tab.type("When it hears", "'em")
  tab.type("Show instead", "them")
  tab.click("Save")
  expect captions_at(tab, 2450) == corrected
  expect scores(tab) == ["2", "0 left to fix", "100%"]
}

test "a clause takes just the apostrophe that it names, and matches without it too" {
  going = Clause { id: 2, heard: "goin'", replacement: "going" }
  tab = open_program([town, going], "0 'seven oaks' and 'get goin'' or goin, now")
  expect captions_at(tab, 2450) == "'Sevenoaks' and 'get going' or going, now"
}
