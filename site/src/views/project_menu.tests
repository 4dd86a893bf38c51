import test_tabs { css, open_tab }
import ../page_tests/page_helpers { open_elsewhere, open_file }

with test_tabs

test "a project that's saved as a file opens in another browser" {
  tab = open_tab("/")
  tab.type("Hold limit", "1500")
  tab.click("Use deal → Deal")
  other = open_elsewhere(tab)
  expect other.value("Hold limit") == "1500" and not other.is_checked("Use deal → Deal")
}

test "some other file is refused, and changes nothing" {
  tab = open_tab("/")
  open_file(tab, "[1]")
  expect tab.has_text(css(".toast"), "That isn’t a project file.") and tab.is_disabled("Undo")
}

test "the page asks before it replaces someone's own work" {
  tab = open_tab("/")
  for step in ["Use deal → Deal", "Project", "Start an empty project", "Cancel"] { tab.click(step) }

  expect tab.count(css(".clause")) == 6
  for step in ["Project", "Start an empty project", "Replace"] { tab.click(step) }

  expect tab.count(css(".clause")) == 0 and tab.is_visible("Add a transcript")
  for step in ["Project", "Restore the sample", "Replace"] { tab.click(step) }

  expect tab.is_checked("Use deal → Deal")
}
