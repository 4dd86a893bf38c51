// What becomes of each tab's work when one of them has changes that couldn't be saved.
import test_tabs { BrowserTab, css, open_tab }

with test_tabs

const corrections = "an hour of corrections"

fn corrected_copy(tab: BrowserTab) -> Text {
  tab.click("Edit program")
  found = tab.value("Corrected copy")
  tab.click("Cancel")
  found
}

// The first tab fails to save that a clause is off, and then the second saves some corrections.
fn tabs_at_odds() -> (BrowserTab, BrowserTab) {
  (first, second) = (open_tab("/"), open_tab("/"))
  first.set_storage_full(true)
  first.click("Use deal → Deal")
  first.set_storage_full(false)
  second.click("Edit program")
  second.type("Corrected copy", corrections)
  second.click("Save")
  (first, second)
}

test "a tab whose save failed doesn't erase the corrections that another has saved since" {
  set_time_limit(3m)
  (first, second) = tabs_at_odds()
  step = each("Undo", "Use um → nothing", "Hold limit")
  if step == "Hold limit" { first.type(step, "1500") } else { first.click(step) }
  expect second.stored(:local, "project")?.contains(corrections) == true
  second.reload()
  expect corrected_copy(second) == corrections
}
