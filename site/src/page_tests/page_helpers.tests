// The steps that the tests of the page share: opening a project, and reading back what's shown.
import json
import test_tabs { BrowserTab, css, open_blank_tab, open_tab }
import ../rules/clause { Clause }
import ../rules/project { Limit, Program, Project }

// Opens the page in a browser that has this project stored.
pub fn open_project(work: Project) -> BrowserTab {
  tab = open_blank_tab()
  tab.store(:local, "project", json.encode(work))
  tab.visit("/")
  tab
}

// Opens a project that has just one program.
pub fn open_program(
  clauses: [Clause],
  transcript: Str,
  corrected: Str = "",
  limit: Limit = 2000,
) -> BrowserTab {
  open_project(Project {
    programs: [Program { name: "News", transcript, corrected }],
    clauses,
    limit,
  })
}

pub fn stored_text(tab: BrowserTab) -> Text? { tab.stored(:local, "project") }

pub fn open_file(tab: BrowserTab, text: Str) {
  tab.add_file("rules.json", "application/json", text.bytes)
  tab.type(css("input[type=file]"), "rules.json")
}

// Chooses Save as a file, and returns that file's text.
pub fn save_file(tab: BrowserTab) -> Text {
  tab.click("Project")
  tab.click("Save as a file")
  tab.downloads().last()?.text() else panic("it was downloaded")
}

// Saves this tab's project as a file, and opens that in another browser.
pub fn open_elsewhere(tab: BrowserTab) -> BrowserTab {
  file = save_file(tab)
  other = open_tab("/", browser: "other")
  open_file(other, file)
  other
}

// The monitor's lines at this time.
pub fn lines_at(tab: BrowserTab, time: Int) -> List<Text> {
  tab.type("Position", "{time}")
  tab.texts(css(".captions p"))
}

// The same, read as one line.
pub fn captions_at(tab: BrowserTab, time: Int) -> Text { lines_at(tab, time).join(" ") }

// The fixes, new mistakes, word accuracy, longest delay and words delayed. Without a corrected
// copy, there are only the last two.
pub fn figures(tab: BrowserTab) -> List<Text> { tab.texts(css(".scores .figure")) }

// The fixes, the mistakes that are left, and word accuracy.
pub fn scores(tab: BrowserTab) -> List<Text> {
  [figures(tab)[0], tab.texts(css(".scores .note"))[0], figures(tab)[2]]
}
