import test_tabs { css, open_tab, wait }

with test_tabs

test "every finding in the news is listed, with its time and what it should be" {
  tab = open_tab("/")
  expect tab.texts(css(".findings thead th"))[2] == "Heard in context"
  expect tab.texts(css(".findings .excerpt")) == [
    "evening from seven oaks, Sevenoaks, where last",
    "brought down seven oaks Sevenoaks beside the",
    "ground, and seven oaks Sevenoaks counsel says",
    "seven oaks counsel says repairs",
    "Trains from ton bridge Tonbridge to made",
    "bridge to made stone are not",
    "road to ton bridge wells Tonbridge wells is under",
    "water. In seven oaks wheeled, Sevenoaks Weald, a crane",
    "have damaged deal Deal Pier, and",
    "Schools in made stone and seven",
    "stone and seven oaks Sevenoaks reopen on",
  ]

  expect tab.texts(css(".findings .verdict")).join("/")
    == "Fixed/New mistake/Fixed/Missed/Fixed/Missed/Still wrong/Fixed/Fixed/Missed/Fixed"
  expect tab.texts(css(".findings tbody tr > :nth-child(1)"))[..2] == ["0:01.5", "0:07.6"]
  expect tab.texts(css(".findings tbody tr > :nth-child(4)"))[..4]
    == ["Sevenoaks,", "seven oaks", "Sevenoaks", "council"]
  expect tab.texts(css(".caveat"))
    == ["The hold limit ran out before “ton bridge wells” could match."]
}

test "a finding can be watched" {
  tab = open_tab("/")
  tab.click("Replay 0:07.6")
  expect tab.texts(css(".clock")) == ["0:06.6"]
  wait(2s)
  expect tab.texts(css(".captions .tone-broken")) == ["Sevenoaks"]
}
