import test_tabs { BrowserTab, css, open_tab, role }
import ../page_tests/page_helpers { captions_at, figures, open_program, open_project }
import ../rules/helpers { town }
import ../rules/project { Program, Project }

with test_tabs

fn fixes_and_mistakes(tab: BrowserTab) -> Text { figures(tab)[..2].join(" and ") }

fn start_clause(heard: Str, replacement: Str) -> BrowserTab {
  tab = open_tab("/")
  tab.click("New clause")
  tab.type("When it hears", heard)
  tab.type("Show instead", replacement)
  tab
}

test "a new clause takes effect, and outlasts a reload" {
  tab = start_clause(" made   stone", "Maidstone ")
  tab.click("Save")
  tab.reload()
  expect tab.texts(css(".clause strong")).last() == "made stone → Maidstone"
  expect fixes_and_mistakes(tab) == "8 and 1"
}

test "a clause can be kept to one program" {
  tab = start_clause("made stone", "Maidstone")
  tab.type("Only in", "sport")
  tab.click(role(:option, "Saturday Sport"))
  tab.press("tab")
  tab.click("Save")
  expect fixes_and_mistakes(tab) == "6 and 1"
  tab.click(role(:tab, "Saturday Sport"))
  expect fixes_and_mistakes(tab) == "5 and 0"
}

test "a program's name counts though it's saved without being picked from the list" {
  tab = start_clause("made stone", "Maidstone")
  tab.type("Only in", "Evening News")
  tab.click("Save")
  expect tab.is_visible("Only in Evening News")
}

test "whatever is typed under Only in narrows the clause, however the field is left" {
  set_time_limit(3m)
  (typed, kept) =
    each(("evening news", "Evening News"), ("sport", "Saturday Sport"), ("Weather", "Weather"))

  tab = start_clause("made stone", "Maidstone")
  tab.type("Only in", typed)
  if each(some("enter"), some("tab"), none) is some(pressed) { tab.press(pressed) }
  tab.click("Save")
  expect tab.is_visible("Only in {kept}")
}

test "a name that no program has is marked" {
  tab = start_clause("made stone", "Maidstone")
  for name in ["Weather", "garden"] {
    tab.type("Only in", name)
    tab.press("enter")
  }

  expect tab.has_text(css("dialog"), "Weather (no such program)")
  expect tab.has_text(css("dialog"), "Garden Hour")
  expect not tab.has_text(css("dialog"), "Garden Hour (no such program)")
}

test "picking a program adds no other that the search also found" {
  tab = start_clause("made stone", "Maidstone")
  tab.type("Only in", "ur")
  tab.click(role(:option, "Saturday Sport"))
  tab.press("tab")
  tab.click("Save")
  expect tab.is_visible("Only in Saturday Sport")
}

test "a name with a comma can be picked, and outlasts a click on it" {
  tab = open_tab("/")
  tab.click("Edit program")
  tab.type("Name", "News, Late")
  tab.click("Save")
  tab.click("Edit deal → Deal")
  tab.type("Only in", "late")
  tab.click(role(:option, "News, Late"))
  tab.click(css("dialog *", text: "News, Late"))
  tab.click("Save")
  expect tab.is_visible("Only in News, Late")
}

// The news has "to made stone are" and "in made stone and".
test "each condition narrows a clause, even if it's saved without pressing Enter" {
  (field, phrase, still_missed) = each(
    ("Only after", "bridge to", "Schools in made stone and seven"),
    ("Never after", "to", "bridge to made stone are not"),
    ("Only before", "are", "Schools in made stone and seven"),
    ("Never before", "are", "bridge to made stone are not"),
  )

  tab = start_clause("made stone", "Maidstone")
  tab.type(field, phrase)
  tab.click("Save")
  expect tab.texts(css(".findings .excerpt.tone-missed"))[1..] == [still_missed]
}

test "double quotes keep a condition that has a comma as one entry" {
  tab = open_program([town], "0 10,000 seven oaks and 10 seven oaks")
  tab.click("Edit seven oaks → Sevenoaks")
  tab.type("Never after", `"10,000"`)
  tab.press("enter")
  expect tab.count(css(".chip")) == 1
  tab.click("Save")
  expect tab.texts(css(".clause small:not(.effect)")) == [`Never after "10,000"`]
  expect captions_at(tab, 2100) == "10,000 seven oaks and 10 Sevenoaks"
}

test "a clause that makes no sense can't be saved" {
  tab = start_clause("?", "Maidstone")
  tab.press_in("When it hears", "enter")
  expect tab.is_visible("Enter the words that the recognizer hears.") and tab.is_disabled("Save")

  tab.type("When it hears", "made stone")
  tab.type("Only after", "in,")
  tab.type("Never after", "In,")
  expect tab.is_visible("“in” can’t be both required and forbidden.") and tab.is_disabled("Save")
}

test "an edit that's abandoned changes nothing, and isn't there next time" {
  tab = open_tab("/")
  tab.click("Edit deal → Deal")
  tab.type("Show instead", "Dover")
  if each(true, false) {
    tab.click("Cancel")
  } else {
    tab.press("escape")
    tab.click("Discard")
  }

  expect tab.is_disabled("Undo")
  tab.click("Edit deal → Deal")
  expect tab.value("Show instead") == "Deal"
}

test "saving a clause that's off says that it will be switched on" {
  tab = open_tab("/")
  tab.click("Use deal → Deal")
  tab.click("Edit deal → Deal")
  tab.click("Save and switch on")
  expect tab.is_checked("Use deal → Deal") and tab.count(css(".clause")) == 6
}

test "a deleted clause comes back with Undo" {
  tab = open_tab("/")
  tab.click("Edit seven oaks → Sevenoaks")
  tab.click("Delete")
  expect fixes_and_mistakes(tab) == "3 and 0"
  tab.click("Undo")
  expect fixes_and_mistakes(tab) == "6 and 1"
}

test "two tabs that each write a clause at the same time keep both" {
  (first, second) = (start_clause("made stone", "Maidstone"), start_clause("counsel", "council"))
  first.click("Save")
  second.click("Save")
  expect fixes_and_mistakes(first) == "9 and 1" and fixes_and_mistakes(second) == "9 and 1"
}

const bulletins: List<Text> = ["News, 7 January", "News, 8 January"]

// Each program has the same transcript, and the town's clause has been begun.
fn start_among(names: [Text]) -> BrowserTab {
  programs = names.map(name => Program { name, transcript: "0 We planted seven oaks" })
  tab = open_project(Project { programs, clauses: [], limit: 2000 })
  tab.click("New clause")
  tab.paste("When it hears", "seven oaks")
  tab.paste("Show instead", "Sevenoaks")
  tab
}

test "a name that has a comma gives the clause to that program alone" {
  set_time_limit(3m)
  tab = start_among(bulletins)
  (typed, is_pasted) = each((bulletins[1], false), (bulletins[1], true), ("8 Jan", false))
  if is_pasted { tab.paste("Only in", typed) } else { tab.type("Only in", typed) }
  tab.click("Save")
  expect captions_at(tab, 1050) == "We planted seven oaks"
  tab.click(role(:tab, bulletins[1]))
  expect captions_at(tab, 1050) == "We planted Sevenoaks"
}

test "text that's part of several names chooses none of them" {
  tab = start_among(bulletins)
  tab.type("Only in", "News")
  tab.press("enter")
  expect tab.texts(css(".chip")) == ["News (no such program) ×"]
  tab.click("Save")
  for name in bulletins {
    tab.click(role(:tab, name))
    expect captions_at(tab, 1050) == "We planted seven oaks"
  }
}

test "a whole name chooses that program alone, whatever marks it has and however it's entered" {
  set_time_limit(5m)
  names = ["News", "Late"].map(it => "{it}")
    + [", ", ";", " \"", "، ", " & "].map(mark => "News{mark}Late")
    + ["\"News\"", "News,"]
  (is_pasted, ending) = each((false, "enter"), (true, "tab"))
  tab = start_among(names)
  for name in names {
    if is_pasted { tab.paste("Only in", name) } else { tab.type("Only in", name) }
    tab.press(ending)
    expect tab.texts(css(".chip")) == ["{name} ×"]
    tab.click("Remove: {name}")
  }
}

test "each line that's pasted is a name" {
  tab = start_among(bulletins)
  tab.paste("Only in", "\"{bulletins[1]}\"\r\n7 jan\tWeather; late\n")
  expect tab.texts(css(".chip"))
    == ["News, 8 January ×", "News, 7 January ×", "Weather; late (no such program) ×"]
}

test "the keys pick, correct and remove a clause's programs" {
  tab = start_among(bulletins)
  tab.type("Only in", "News, ")
  for key in ["down", "down", "enter"] { tab.press(key) }

  tab.type("Only in", "7")
  tab.press("enter")
  expect tab.texts(css(".chip")) == ["News, 8 January ×", "News, 7 January ×"]
  tab.press("backspace")
  expect tab.value("Only in") == bulletins[0] and tab.count(css(".chip")) == 1
  tab.press("escape")
  expect tab.value("Only in") == "" and tab.count(css(".chip")) == 2

  for key in ["left", "left", "right", "left", "delete"] { tab.press(key) }

  expect tab.is_focused("Only in")
  tab.press("enter")
  expect tab.is_visible("Only in News, 7 January")
}
