import test_tabs { css, open_tab }
import ../page_tests/page_helpers { figures }

with test_tabs

test "a miss starts a clause, whose trial shows what it would break in another program" {
  tab = open_tab("/")
  tab.click("Write clause for 0:15.7")
  expect tab.value("When it hears") == "made stone" and tab.value("Show instead") == "Maidstone"
  expect tab.texts(css(".trial dd")) == ["5", "12 → 16", "1 → 2"]
  expect tab.texts(css(".trial .verdict")) == ["New mistake", "Fixed", "Fixed", "Fixed", "Fixed"]
  expect tab.texts(css(".trial .heading .muted"))[..2]
    == ["Garden Hour, 0:07.7", "Evening News, 0:15.7"]

  tab.click("Never after “roughly”")
  expect tab.texts(css(".trial dd")) == ["4", "12 → 16", "1"]
}

// In Garden Hour, the word after "a yard in made stone," comes 1.1 s after "made".
test "an exception that looks ahead loses a fix where the speaker pauses" {
  tab = open_tab("/")
  tab.click("Write clause for 0:15.7")
  tab.click("Never before “trough”")
  expect tab.texts(css(".trial dd")) == ["3", "12 → 15", "1"]
  expect tab.texts(css(".trial .verdict")) == ["Fixed", "Fixed", "Missed", "Fixed"]
}

test "the trial shows where a clause is too slow for the limit" {
  tab = open_tab("/")
  tab.click("Edit clause for 0:19.2")
  expect tab.value("When it hears") == "ton bridge wells"
  expect tab.texts(css(".trial dd")) == ["1", "12", "1"]
  expect tab.is_visible("The hold limit ran out here.")
}

test "the news can be made perfect from its findings" {
  tab = open_tab("/")
  tab.click("Edit clause for 0:07.6")
  tab.click("Never after “down”")
  tab.click("Save")
  for time in ["0:11.0", "0:15.7"] {
    tab.click("Write clause for {time}")
    tab.click("Save")
  }

  tab.click("Use 1.2 s")
  expect figures(tab)[..3] == ["10", "0", "100%"]
  expect tab.count(css("[role=tab]:first-child .badge")) == 0
}

test "a program's tab counts the mistakes that the clauses make there" {
  tab = open_tab("/")
  tab.click("Write clause for 0:11.0")
  tab.click("Save")
  expect tab.attribute(css("[role=tab]:nth-child(2) .badge"), "aria-label") == "1 new mistake"
  expect tab.texts(css("[role=tab] .badge")) == ["1", "1"]
}

test "a trial that's too long for its panel can be scrolled from the keyboard" {
  tab = open_tab("/")
  tab.resize(1280, 400)
  tab.click("Edit ton bridge → Tonbridge")
  top = tab.bounding_box(css(".trial h3")).y
  tab.press_in("Never before", "tab")
  expect tab.is_focused(css(".trial"))
  tab.press("end")
  expect test_tabs.becomes_true(2s, () => tab.bounding_box(css(".trial h3")).y < top)
}
