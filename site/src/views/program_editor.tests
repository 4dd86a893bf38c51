import test_tabs { BrowserTab, css, open_tab, role }
import ../page_tests/page_helpers { figures }

with test_tabs

fn start_program(name: Str, timed: Str) -> BrowserTab {
  tab = open_tab("/")
  tab.click("New program")
  tab.type("Name", name)
  tab.type("Timed transcript", timed)
  tab
}

test "a new program opens, and is compared with its copy" {
  tab = start_program("Travel", "10 ton\n10.2 bridge\n10.5 is\n11 shut")
  tab.type("Corrected copy", "Tonbridge is Shut")
  tab.click("A wrong capital is a mistake")
  tab.click("Save")
  expect tab.texts(css(".channel")) == ["Travel"] and tab.texts(css(".clock")) == ["0:09.5"]
  expect figures(tab) == ["1", "0", "100%", "0.50 s", "2 of 4"]
}

test "both texts can come from subtitle files" {
  tab = start_program("Travel", "")
  tab.add_file(
    "heard.srt",
    "text/plain",
    "1\n00:00:01,000 --> 00:00:01,900\nton bridge east\n".bytes,
  )
  tab.add_file("right.vtt", "text/vtt", "WEBVTT\n\n00:01.000 --> 00:02.000\nTonbridge east\n".bytes)
  tab.drop_files(css(".source:first-child"), ["heard.srt"])
  tab.drop_files(css(".source:last-child"), ["right.vtt"])
  tab.click("Save")
  expect figures(tab) == ["1", "0", "100%", "0.60 s", "2 of 3"]
}

test "a program with a problem says what it is, and can't be saved" {
  (name, timed, problem) = each(
    (" ", "0 a", "Give the program a name."),
    ("garden  hour", "0 a", "Another program has that name."),
    ("Travel", "0 a\nb", "Line 2 needs to begin with a time, such as 0:04.5."),
    ("Travel", "5 a\n4 b", "Line 2 is timed earlier than the one before it."),
  )

  tab = start_program(name, timed)
  tab.press_in("Name", "enter")
  expect tab.is_visible(problem) and tab.is_disabled("Save")
}

test "a program with no corrected copy reports its delay, and asks for one" {
  tab = start_program("Travel", "0 ton bridge east")
  tab.click("Save")
  expect figures(tab) == ["0.70 s", "2 of 3"]
  tab.click("Add a corrected copy")
  tab.click("Start from the transcript")
  expect tab.value("Corrected copy") == "ton bridge east"
}

test "a program with no transcript asks for one" {
  tab = start_program("Travel", "")
  tab.click("Save")
  tab.click("Add a transcript")
  expect tab.value("Name") == "Travel"
}

test "a program that's renamed keeps its clauses" {
  tab = open_tab("/")
  tab.click("Edit program")
  tab.type("Name", "News at Six")
  tab.click("Save")
  expect tab.is_visible("Only in News at Six, Saturday Sport")
  expect figures(tab)[0] == "6"
}

test "a program can't take a name that would bring a deleted one's clauses" {
  tab = open_tab("/")
  for step in ["Edit program", "Delete", "Edit program"] { tab.click(step) }

  tab.type("Name", "Evening News")
  expect tab.is_disabled("Save")
    and tab.is_visible(
      "The clause “seven oaks → Sevenoaks” would spread to a program of that name. Edit it first."
    )
}

test "the last program can't be deleted, and the others come back with Undo" {
  tab = open_tab("/")
  for step in ["Edit program", "Delete", "Edit program", "Delete", "Edit program"] {
    tab.click(step)
  }

  expect tab.value("Name") == "Saturday Sport" and not tab.is_visible("Delete")
  for step in ["Cancel", "Undo", "Undo"] { tab.click(step) }

  expect tab.count(role(:tab)) == 3
}

test "Escape asks before it throws work away" {
  tab = start_program("Travel", "0 a")
  tab.press_in("Name", "escape")
  tab.click("Keep editing")
  expect tab.value("Name") == "Travel"
  tab.press_in("Name", "escape")
  tab.click("Discard")
  expect tab.count(css("dialog")) == 0 and tab.count(role(:tab)) == 3
}

test "a transcript with the latest time that can be read still plays" {
  tab = start_program("Travel", "")
  tab.add_file("long.vtt", "text/vtt", "0 --> 4294967295:00:00\n{"word ".repeat(700)}".bytes)
  tab.drop_files(css(".source:first-child"), ["long.vtt"])
  tab.click("Save")
  tab.click("Next word")
  expect tab.texts(css(".captions p")) == ["word word"]
}

fn load_transcript(text: Str) -> BrowserTab {
  tab = start_program("Travel", "")
  tab.add_file("heard.txt", "text/plain", text.bytes)
  tab.drop_files(css(".source:first-child"), ["heard.txt"])
  tab
}

test "a complaint about a file whose lines end in carriage returns names the right line" {
  tab = load_transcript("0 a\r\r1 b\rc d\r")
  expect tab.is_visible("Line 4 needs to begin with a time, such as 0:04.5.")
  expect not tab.has_text(css(".source:first-child"), "U+000D")
}

test "a file that isn't UTF-8 is refused, and leaves nothing to ask about" {
  tab = open_tab("/")
  tab.click("Edit program")
  before = tab.value("Corrected copy")
  tab.add_file("copy.txt", "text/plain", [0x63, 0x61, 0x66, 0xe9])
  tab.drop_files(css(".source:last-child"), ["copy.txt"])
  expect tab.has_text(css(".toast"), "That file isn’t UTF-8 text.")
  expect tab.value("Corrected copy") == before
  tab.press("escape")
  expect tab.count(css("dialog")) == 0
}
