import test_tabs { css, open_tab }
import ../page_tests/page_helpers { figures }

// The copy has 83 words. As heard, 20 are wrong, and as shown, 9. The held words wait 900 + 550 ms
// in two places, 700 + 350 ms in six, and 350 ms for each "deal", which is 9,900 ms for 18 words.
test "the news has the figures that were worked out by hand" with test_tabs {
  tab = open_tab("/")
  expect tab.texts(css(".scores dt"))
    == ["Fixes", "New mistakes", "Word accuracy", "Longest delay", "Words delayed"]
  expect figures(tab) == ["6", "1", "89.2%", "0.90 s", "18 of 91"]
  expect tab.texts(css(".scores .note")) == [
    "4 left to fix",
    "made by the clauses",
    "75.9% as heard",
    "limit 0.90 s",
    "by 0.55 s on average",
  ]
}

// The copy has 41 words. As heard, 6 are wrong, and as shown, the two ums have gone.
test "another program has its own accuracy" with test_tabs {
  tab = open_tab("/")
  tab.click("Garden Hour")
  expect figures(tab)[2] == "90.2%"
  expect tab.texts(css(".scores .note"))[2] == "85.4% as heard"
}
