import test_tabs { css, open_tab }
import ../page_tests/page_helpers { figures }

with test_tabs

test "with no time to hold words, the news is shown as it was heard" {
  tab = open_tab("/")
  tab.type("Hold limit", "0")
  tab.reload()
  expect figures(tab) == ["0", "0", "75.9%", "0.00 s", "0 of 91"]
}

// Two words take 0.35 s, three take 0.7 s, and the newsreader needs 1.2 s for "ton bridge wells".
test "the chart has each limit's fixes and new mistakes" {
  tab = open_tab("/")
  for (tenths, fixed, broken) in [
    (3, "0", "0"), (4, "6", "1"), (11, "6", "1"), (12, "7", "1"), (30, "7", "1"),
  ] {
    bar = ".sweep g:nth-child({tenths + 1})"
    expect tab.attribute(css("{bar} .tone-fixed"), "height") == fixed
    expect tab.attribute(css("{bar} .tone-broken"), "height") == broken
  }

  expect tab.attribute(css(".sweep .current"), "data-tip") == "0.9 s: 6 fixes, 1 new mistake"
}

test "the advice is the shortest limit that does best" {
  tab = open_tab("/")
  tab.type("Hold limit", each("200", "3000"))
  tab.click("Use 1.2 s")
  expect figures(tab)[..4] == ["7", "1", "91.6%", "1.20 s"]
  expect tab.is_visible("This is the best limit for this program.")
  expect tab.count(css(".caveat")) == 0
}

test "a drag of the slider is undone in one step" {
  tab = open_tab("/")
  for limit in ["1000", "1100", "1200"] { tab.type("Hold limit", limit) }

  tab.click("Undo")
  expect tab.value("Hold limit") == "900" and tab.is_disabled("Undo")
  tab.click("Redo")
  expect tab.value("Hold limit") == "1200" and tab.is_disabled("Redo")
}

test "Undo can't erase what another tab has done" {
  (first, second) = (open_tab("/"), open_tab("/"))
  first.type("Hold limit", "1000")
  second.type("Hold limit", "2000")
  expect first.value("Hold limit") == "2000" and first.is_disabled("Undo")
}
