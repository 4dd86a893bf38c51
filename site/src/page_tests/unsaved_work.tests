// The ways in which work could be lost unasked in one tab. two_tabs.tests has those that take two.
import test_tabs { BrowserTab, css, open_tab }

with test_tabs

test "the browser asks before it leaves corrections that haven't been saved" {
  tab = open_tab("/")
  tab.click("Edit program")
  tab.type("Corrected copy", "an hour of corrections")
  tab.reload()
  expect tab.browser_messages() == ["Leave site?"]
}

test "it asks too while a change couldn't be stored, and stops once it has been" {
  tab = open_tab("/")
  tab.set_storage_full(true)
  tab.click("Use deal → Deal")
  tab.reload()
  expect tab.browser_messages() == ["Leave site?"]

  tab.click("Use deal → Deal")
  tab.set_storage_full(false)
  tab.click("Use um → nothing")
  tab.reload()
  expect tab.browser_messages().size == 1 and not tab.is_checked("Use deal → Deal")
}

test "Escape asks before it throws a clause away" {
  tab = open_tab("/")
  tab.click("New clause")
  tab.type("When it hears", "made stone")
  tab.press("escape")
  tab.click("Keep editing")
  expect tab.value("When it hears") == "made stone"
}

test "a file doesn't replace text that hasn't been saved without asking" {
  (field, source) = each(("Timed transcript", "first"), ("Corrected copy", "last"))
  tab = open_tab("/")
  tab.click("Edit program")
  tab.type(field, "0 typed")
  tab.add_file("other.txt", "text/plain", "0 dropped".bytes)
  for (answer, text) in [("Keep mine", "0 typed"), ("Replace", "0 dropped")] {
    tab.drop_files(css(".source:{source}-child"), ["other.txt"])
    tab.click(answer)
    expect tab.value(field) == text
  }
}

test "a change to any field of either editor is asked about, and no change isn't" {
  set_time_limit(3m)
  (editor, field) = each(
    ("Edit program", "Name"),
    ("Edit program", "Timed transcript"),
    ("Edit program", "Corrected copy"),
    ("Edit deal → Deal", "When it hears"),
    ("Edit deal → Deal", "Show instead"),
    ("Edit deal → Deal", "Only in"),
    ("Edit deal → Deal", "Never before"),
  )

  tab = open_tab("/")
  tab.click(editor)
  tab.press("escape")
  tab.click(editor)
  tab.reload()
  expect tab.browser_messages().is_empty()

  tab.click(editor)
  tab.type(field, "0 changed")
  tab.focus("Cancel")
  tab.press("escape")
  tab.click("Keep editing")
  tab.reload()
  expect tab.browser_messages() == ["Leave site?"]
}

test "a condition's word that hasn't been entered yet is asked about" {
  tab = open_tab("/")
  tab.click("Edit deal → Deal")
  tab.type("Never before", "breaker")
  if each(true, false) {
    tab.press("escape")
    tab.click("Keep editing")
    expect tab.is_visible("Remove: breaker")
  }

  tab.reload()
  expect tab.browser_messages() == ["Leave site?"]
}

test "text that's still in any field of the clause editor is asked about, and then kept" {
  set_time_limit(5m)
  field = each(
    "When it hears",
    "Show instead",
    "Only in",
    "Only after",
    "Never after",
    "Only before",
    "Never before",
  )

  tab = open_tab("/")
  tab.click("Edit deal → Deal")
  tab.type(field, "breaker")
  tab.reload()
  expect tab.browser_messages() == ["Leave site?"]

  tab.click("Edit deal → Deal")
  tab.type(field, "breaker")
  escape_from(tab, field)
  tab.click("Keep editing")
  tab.click("Save")
  expect tab.has_text(css(".clauses"), "breaker")
}

// If a list is open under the field, the first Escape only closes that.
fn escape_from(tab: BrowserTab, field: Str) {
  if tab.attribute(field, "aria-expanded") == "true" { tab.press("escape") }
  tab.press("escape")
}

test "a correction to an entry is asked about, but not a mere click on one, or erased text" {
  set_time_limit(5m)
  (field, entry, corrected) = each(
    ("Only before", "pier", "Only before breaker, town"),
    ("Only in", "Weather (no such program)", "Only in breaker"),
  )
  tab = open_tab("/")
  tab.click("Edit deal → Deal")
  tab.type("Only in", "Weather")
  tab.click("Save")

  tab.click("Edit deal → Deal")
  tab.type(field, "x")
  tab.press("backspace")
  tab.click(css("dialog *", text: entry))
  tab.reload()
  expect tab.browser_messages().is_empty()

  tab.click("Edit deal → Deal")
  tab.press_in(field, "delete")
  tab.click(css("dialog *", text: entry))
  tab.type(field, "breaker")
  tab.press("escape")
  tab.click("Keep editing")
  tab.click("Save")
  expect tab.texts(css(".clause small")).has(corrected)
}

test "a new entry that starts like an old one isn't taken for a correction" {
  tab = open_tab("/")
  tab.click("Edit deal → Deal")
  tab.type("Never after", "a,an")
  tab.press("escape")
  tab.click("Keep editing")
  tab.click("Save")
  expect tab.is_visible("Never after a, an")
}
