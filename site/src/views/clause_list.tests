import test_tabs { css, open_tab }
import ../page_tests/page_helpers { figures, open_program }
import ../rules/clause { Clause }

with test_tabs

test "each clause shows its conditions, and what it did to the open program" {
  tab = open_tab("/")
  expect tab.texts(css(".clause small:not(.effect)"))
    == ["Only in Evening News, Saturday Sport", "Never after ten, forty", "Only before pier, town"]
  expect tab.texts(css(".clauses li:nth-child(1) .effect span"))
    == ["4 matches", "3 fixes", "1 new mistake"]
  expect tab.texts(css(".clauses li:nth-child(3) .effect span"))
    == ["2 matches", "1 fix", "1 still wrong"]
  expect tab.texts(css(".clauses li:nth-child(4) .effect span")) == ["0 matches"]

  tab.click("Garden Hour")
  expect tab.texts(css(".clauses li:nth-child(1) .effect span")) == ["Not for this program"]
  expect tab.texts(css(".clauses li:nth-child(6) .effect span")) == ["2 matches", "2 fixes"]
}

test "a clause that's switched off neither fixes nor breaks" {
  tab = open_tab("/")
  tab.click("Use seven oaks → Sevenoaks")
  expect tab.is_visible("Switched off")
  expect figures(tab)[..2] == ["3", "0"]
  tab.click("Undo")
  expect figures(tab)[..2] == ["6", "1"]
}

test "a clause can be moved with the keys" {
  tab = open_tab("/")
  tab.focus(css(".clauses li:nth-child(1) > button"))
  for key in ["space", "down", "space"] { tab.press(key) }

  tab.reload()
  expect tab.texts(css(".clause strong"))[..2]
    == ["seven oaks wheeled → Sevenoaks Weald", "seven oaks → Sevenoaks"]
}

test "of two clauses that tie, the one that's moved higher wins" {
  clauses = [
    Clause { id: 1, heard: "deal", replacement: "bargain" },
    Clause { id: 2, heard: "deal", replacement: "Deal" },
  ]

  tab = open_program(clauses, "0 deal", limit: 900)
  expect tab.texts(css(".captions p")) == ["bargain"]

  tab.focus(css(".clauses li:nth-child(1) > button"))
  for key in ["space", "down", "space"] { tab.press(key) }

  expect tab.texts(css(".captions p")) == ["Deal"]
}
