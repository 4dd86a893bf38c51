import test_tabs { BrowserTab, css, open_tab }
import ../page_tests/page_helpers { captions_at, open_elsewhere, open_program, stored_text }
import ../rules/clause { Clause }
import ../rules/project { Project }

with test_tabs

const field = "A stop doesn’t end a sentence after"

fn open_editor(tab: BrowserTab) {
  tab.click("Project")
  tab.click("Abbreviations")
}

fn saved_list(tab: BrowserTab) -> List<Text>? {
  Project.decode(try stored_text(tab))?.abbreviations
}

test "an abbreviation that's added takes effect, is undone, and outlasts a reload and a file" {
  set_time_limit(3m)
  clauses = [
    Clause { id: 1, heard: "prof green", replacement: "Prof Greene" },
    Clause { id: 2, heard: "dr.", replacement: "Doctor" },
    Clause { id: 3, heard: "k rolling", replacement: "K. Rowling" },
  ]

  before = "Prof. Green met Doctor Jones and J. K. Rowling"
  after = "Prof Greene met Doctor Jones and J. K. Rowling"
  tab = open_program(clauses, "0 Prof. Green met Dr. Jones and J. K. Rolling")
  expect captions_at(tab, 3150) == before

  open_editor(tab)
  tab.type(field, "prof")
  tab.click("Save")
  expect captions_at(tab, 3150) == after
  tab.click("Undo")
  expect captions_at(tab, 3150) == before
  tab.click("Redo")
  tab.reload()
  expect captions_at(tab, 3150) == after

  other = open_elsewhere(tab)
  expect captions_at(other, 3150) == after
}

test "an entry that isn't one word can't be saved" {
  tab = open_tab("/")
  open_editor(tab)
  entry = each("et al", ".")
  tab.type(field, "{entry},")
  expect tab.is_visible("“{entry}” isn’t one word.") and tab.is_disabled("Save")
  for step in ["Remove: {entry}", "Remove: St", "Save"] { tab.click(step) }

  expect saved_list(tab) == ["Mr", "Mrs", "Ms", "Dr"]
}

test "a word that's typed and not saved is asked about, and no change isn't" {
  set_time_limit(3m)
  tab = open_tab("/")
  open_editor(tab)
  tab.press("escape")
  expect tab.count(css("dialog")) == 0

  open_editor(tab)
  tab.type(field, "Prof")
  tab.press("escape")
  tab.click("Keep editing")
  tab.reload()
  expect tab.browser_messages() == ["Leave site?"] and saved_list(tab) is none
}

test "a correction to an entry is asked about, and then kept" {
  set_time_limit(3m)
  tab = open_tab("/")
  open_editor(tab)
  tab.click(css("dialog *", text: "St"))
  tab.type(field, "Sgt")
  tab.press("escape")
  tab.click("Keep editing")
  tab.click("Save")
  expect saved_list(tab) == ["Mr", "Mrs", "Ms", "Dr", "Sgt"]
}

test "what another tab has saved meanwhile isn't lost until that's agreed to" {
  set_time_limit(3m)
  (first, second) = (open_tab("/"), open_tab("/"))
  open_editor(first)
  open_editor(second)
  first.type(field, "Prof")
  second.type(field, "Rev")
  second.click("Save")
  first.click("Save")
  expect saved_list(first)?.last() == "Rev"
  first.click("Save anyway")
  expect saved_list(second) == ["Mr", "Mrs", "Ms", "Dr", "St", "Prof"]
}
