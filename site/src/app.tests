// The tests of the page start from the sample, whose words come 0.35 s apart within a line.
import test_tabs { css, open_tab, wait }
import ./page_tests/page_helpers { lines_at }

with test_tabs

test "the page opens with the town's name being held" {
  tab = open_tab("/")
  expect tab.texts(css(".captions p")) == ["Good evening from"]
  expect tab.texts(css(".held mark")) == ["seven", "oaks,"]
  expect tab.is_visible("in case of seven oaks wheeled → Sevenoaks Weald")
  expect tab.texts(css(".waited")) == ["0.65 s of 0.90 s"]
  expect tab.attribute(css(".fuse"), "style") is some(style) and style.contains("72.2")
}

test "held words are shown at the limit, and not before" {
  tab = open_tab("/")
  expect lines_at(tab, 2449) == ["Good evening from"]
  expect lines_at(tab, 2450) == ["Good evening from Sevenoaks,"]
  expect tab.texts(css(".captions .replacement.tone-fixed")) == ["Sevenoaks,"]
  expect tab.is_visible("Nothing is held")
}

test "captions roll up, two lines at a time" {
  tab = open_tab("/")
  expect lines_at(tab, 5050) == ["where last night’s storm has", "closed the high"]
}

test "as a program plays, a line only grows at its end, until it rolls off the top" {
  tab = open_tab("/")
  tab.click("Saturday Sport")
  var read = List<Text>(), before = List<Text>()
  for time in 0..=15_000 by 350 {
    lines = lines_at(tab, time)
    if before.size == 2 and not lines[0].starts_with(before[0]) { read.push(before.remove(0)) }
    expect lines.size >= before.size
    for row, line in before {
      expect line == lines[row] or lines[row].starts_with("{line} ")
    }

    before = lines
  }

  expect read + before == [
    "A late penalty gave Deal Town",
    "the win at Sevenoaks. Their",
    "striker has signed a new deal.",
    "Elsewhere, Tunbridge Wells drew",
    "with Tonbridge Angels, and made",
    "stone lost at home to graves",
    "end.",
  ]
}

test "playing follows the speed, stops at the end, and can start again" {
  tab = open_tab("/")
  tab.set_frame_rate(20)
  tab.type("Speed", "2×")
  tab.click("Play")
  wait(1200ms)
  tab.click("Pause")
  wait(5s)
  expect tab.texts(css(".clock"))[0].starts_with("0:04.")

  tab.click("Play")
  wait(20s)
  expect tab.texts(css(".clock")) == ["0:36.6"]
  tab.click("Play")
  expect tab.texts(css(".clock")) == ["0:00.0"]
}

test "a step pauses, and goes to the next word or the one before" {
  tab = open_tab("/")
  tab.click("Play")
  tab.click("Next word")
  wait(1s)
  expect tab.value("Position") == "2600"
  tab.click("Previous word")
  tab.click("Previous word")
  expect tab.texts(css(".held mark")) == ["seven"]
}

test "the slider's arrow keys move by a word, and not by a millisecond" {
  tab = open_tab("/")
  tab.press_in("Position", "right")
  expect tab.value("Position") == "2600"
  tab.press_in("Position", "left")
  expect tab.value("Position") == "1900"
}

test "another program starts from its beginning, with its own clauses" {
  tab = open_tab("/")
  tab.click("Play")
  tab.click("Garden Hour")
  wait(1s)
  expect tab.texts(css(".clock")) == ["0:00.0"]
  expect lines_at(tab, 1900) == ["We planted seven oaks along"]
}

test "the keys that the help lists do what it says" {
  tab = open_tab("/")
  tab.press("?")
  tab.click("Close")
  tab.press("l")
  expect tab.value("Position") == "2600"
  tab.press("j")
  expect tab.value("Position") == "1900"
  tab.press("k")
  tab.click("Pause")

  tab.click("Use deal → Deal")
  tab.press("ctrl+z")
  expect tab.is_checked("Use deal → Deal")
  tab.press("ctrl+shift+z")
  expect not tab.is_checked("Use deal → Deal")
  tab.press("n")
  expect tab.is_focused("When it hears") and tab.value("When it hears") == ""
}

test "the page and its editors fit a phone" {
  tab = open_tab("/")
  tab.resize(360, 740)
  expect not tab.overflows_horizontally(css("html"))
  tab.click(each("Edit program", "Edit seven oaks → Sevenoaks"))
  expect not tab.overflows_horizontally(css("dialog"))
}

test "nothing that's done at random breaks the page" {
  set_time_limit(3m)
  tab = open_tab("/")
  tab.set_frame_rate(4)
  tab.run_random_steps(150)
}
