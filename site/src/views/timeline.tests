import test_tabs { css, open_tab }

with test_tabs

test "a thread runs from when a word is heard to when it's shown, at 200 pixels a second" {
  tab = open_tab("/")
  expect tab.texts(css(".bundle.tone-fixed text")) == ["seven", "oaks,", "Sevenoaks,"]
  expect tab.attribute(css(".tone-fixed .heard:first-child path"), "d")
    == "M310 48 C310 70 490 70 490 92"
  expect tab.attribute(css(".timeline svg svg > g"), "transform") == "translate(-440 0)"
  expect tab.texts(css(".shown:not(.future)")) == ["Good", "evening", "from"]
  expect tab.texts(css(".delayed:not(.future)")) == ["seven", "oaks,"]
}

test "words that are released together don't overlap" {
  tab = open_tab("/")
  tab.click("Garden Hour")
  (word, y) = each(("seven", "109"), ("oaks", "123"), ("along", "137"))
  expect tab.attribute(css(".shown text", text: word), "y") == y
}
