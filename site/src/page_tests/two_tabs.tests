// What becomes of each tab's work when one has changes that couldn't be saved, or an editor open.
import json
import random
import test_tabs { BrowserTab, css, open_tab }
import ../rules/clause { Clause }
import ../rules/project { Limit, Program, Project }
import ../rules/sample { kent }
import ./page_helpers { open_project, save_file, stored_text }

with test_tabs

const corrections = "an hour of corrections"

fn corrected_copy(tab: BrowserTab) -> Text {
  tab.click("Edit program")
  found = tab.value("Corrected copy")
  tab.click("Cancel")
  found
}

// The first tab fails to save that a clause is off, and then the second saves some corrections.
fn tabs_at_odds() -> (BrowserTab, BrowserTab) {
  (first, second) = (open_tab("/"), open_tab("/"))
  first.set_storage_full(true)
  first.click("Use deal → Deal")
  first.set_storage_full(false)
  second.click("Edit program")
  second.type("Corrected copy", corrections)
  second.click("Save")
  (first, second)
}

test "a tab whose save failed doesn't erase the corrections that another has saved since" {
  set_time_limit(3m)
  (first, second) = tabs_at_odds()
  step = each("Undo", "Use um → nothing", "Hold limit")
  if step == "Hold limit" { first.type(step, "1500") } else { first.click(step) }
  expect stored_text(second)?.contains(corrections) == true
  second.reload()
  expect corrected_copy(second) == corrections
}

const notice = "Another tab has saved work that isn’t shown here."

test "the tab that's behind says so, and neither side's work goes until that's agreed to" {
  set_time_limit(3m)
  (first, second) = tabs_at_odds()
  theirs = stored_text(second)
  expect first.is_visible(notice) and not second.is_visible(notice)
  first.click("Use um → nothing")
  for step in ["Keep this tab’s", "Cancel", "Keep the other tab’s", "Keep editing"] {
    first.click(step)
  }

  expect stored_text(second) == theirs and not first.is_checked("Use um → nothing")

  keeps_own = each(true, false)
  first.click(if keeps_own { "Keep this tab’s" } else { "Keep the other tab’s" })
  first.click(if keeps_own { "Save anyway" } else { "Discard" })
  expect not first.is_visible(notice) and first.is_enabled("Undo") == keeps_own

  // The two tabs are in step again.
  first.type("Hold limit", "1500")
  first.reload()
  expect first.browser_messages().is_empty()
  for tab in [first, second] {
    expect tab.value("Hold limit") == "1500"
    expect (corrected_copy(tab) == corrections) != keeps_own
    expect tab.is_checked("Use deal → Deal") != keeps_own
    expect tab.is_checked("Use um → nothing") != keeps_own
  }
}

test "the tab that's behind saves its own project as a file, and that settles nothing" {
  set_time_limit(3m)
  (first, second) = tabs_at_odds()
  theirs = stored_text(second)
  clauses = kent.clauses.map(it => Clause { ..it, is_on: it.title() != "deal → Deal" })
  expect Project.read(save_file(first)) == Project { ..kent, clauses }
  expect stored_text(second) == theirs and theirs?.contains(corrections) == true
  expect first.is_visible(notice)
}

test "agreeing to save over one piece of work doesn't cover the next, if the save fails" {
  set_time_limit(3m)
  (first, second) = tabs_at_odds()
  first.set_storage_full(true)
  for step in ["Keep this tab’s", "Save anyway"] { first.click(step) }

  first.set_storage_full(false)
  second.type("Hold limit", "1500")
  theirs = stored_text(second)
  first.click("Use um → nothing")
  expect first.is_visible(notice) and stored_text(second) == theirs
}

test "another tab's Undo is work too, though it goes back to what both tabs began with" {
  (first, second) = (open_tab("/"), open_tab("/"))
  first.type("Hold limit", "1500")
  first.set_storage_full(true)
  first.click("Use deal → Deal")
  first.set_storage_full(false)
  second.click("Use deal → Deal")
  expect not first.is_visible(notice)
  second.click("Undo")
  first.click("Use um → nothing")
  expect first.is_visible(notice) and second.is_checked("Use deal → Deal")
}

const small = Project {
  programs: [Program { name: "News" }],
  clauses: [Clause { id: 1, heard: "um" }, Clause { id: 2, heard: "er" }],
  limit: 0,
}

// All that the steps below can change, which is the limit and which clauses are on.
data State { limit: Text, switches: List<Bool> }

fn shown_in(tab: BrowserTab) -> State {
  switches = small.clauses.map(it => tab.is_checked("Use {it.title()}"))
  State { limit: tab.value("Hold limit"), switches }
}

fn stored_by(tab: BrowserTab) -> State {
  work = Project.decode(stored_text(tab) else "") else panic("it's a project")
  State { limit: "{work.limit}", switches: work.clauses.map(it => it.is_on) }
}

type Step = flip | move_limit | save_editor | undo | redo | fill_or_empty | save_unheard

// A tab that's frozen doesn't hear of a save.
fn Step.take_in(self, tab: BrowserTab, new_limit: Limit) {
  match self {
    :flip => tab.click("Use um → nothing")
    :move_limit => tab.type("Hold limit", "{new_limit}")
    :save_editor => {
      tab.click("Edit er → nothing")
      tab.press_in("When it hears", "enter")
    }
    :undo => if tab.is_enabled("Undo") { tab.click("Undo") }
    :redo => if tab.is_enabled("Redo") { tab.click("Redo") }
    :save_unheard => {
      tab.store(
        :local,
        "project",
        json.encode(Project { ..small, limit: new_limit }),
        is_heard: false,
      )
    }
    :fill_or_empty => {}
  }
}

// No question is ever answered here, so nothing may be lost.
test "whatever two tabs do, neither erases work that it hasn't shown, or loses its own" {
  set_time_limit(5m)
  (seeds, opening): (Int, List<Step>) = each(
    (0, []),
    (10, [:fill_or_empty, :flip, :fill_or_empty]),
    (20, [:flip, :fill_or_empty, :move_limit, :fill_or_empty]),
  )

  var rng = random.new(u64(seeds + each(0..4)))
  first = open_project(small)
  tabs = [first, open_tab("/")]
  var is_full = false, has_seen = [true, true], has_unsaved = [false, false]
  for at in 0..12 {
    (actor, step) = (rng.below(2), opening.get(at) else Step.all[rng.below(Step.all.size)])
    if step == :fill_or_empty {
      is_full = not is_full
      for tab in tabs { tab.set_storage_full(is_full) }
    }

    (stored, shown) = (stored_by(first), tabs.map(it => shown_in(it)))
    if step == :save_unheard and is_full { continue }
    step.take_in(tabs[actor], (at + 1) * 100)
    is_saved_over = stored_by(first) != stored
    if is_saved_over {
      expect step == :save_unheard or has_seen[actor]
      has_seen = [false, false]
    }

    // Where there's room and nothing to lose, a change is saved at once.
    if step is :flip | :move_limit and not is_full and shown[actor] == stored {
      expect stored_by(first) == shown_in(tabs[actor]) and is_saved_over
    }

    for i, tab in tabs {
      is_changed = shown_in(tab) != shown[i]
      if i != actor and has_unsaved[i] { expect not is_changed }
      if shown_in(tab) == stored_by(tab) {
        (has_seen[i], has_unsaved[i]) = (true, false)
      } else if is_changed {
        has_unsaved[i] = true
      }
    }
  }

  stored = stored_by(first)
  for i, tab in tabs {
    asked = tab.browser_messages().size
    tab.reload()
    if has_unsaved[i] { expect tab.browser_messages()[asked..] == ["Leave site?"] }
    expect shown_in(tab) == stored
  }
}

test "renaming a program doesn't erase the corrections that another tab has just saved" {
  (first, second) = (open_tab("/"), open_tab("/"))
  first.click("Edit program")
  second.click("Edit program")
  second.type("Corrected copy", "an hour of corrections")
  second.click("Save")
  first.type("Name", "News at Six")
  first.click("Save")
  second.click("Edit program")
  expect second.value("Corrected copy") == "an hour of corrections"
}

// The new clause gets the id of the last one, which was deleted.
test "saving a clause doesn't write over a different one from another tab" {
  (first, second) = (open_tab("/"), open_tab("/"))
  first.click("Edit um → nothing")
  for step in ["Edit um → nothing", "Delete", "Write clause for 0:11.0", "Save"] {
    second.click(step)
  }

  first.click("Save")
  expect second.texts(css(".clause strong")).has("counsel → council")
}

test "no editor's button changes what another tab has saved since, until that's agreed to" {
  set_time_limit(3m)
  (editor, field) = each(("Edit program", "Corrected copy"), ("Edit deal → Deal", "Show instead"))
  button = each("Save", "Delete")
  (first, second) = (open_tab("/"), open_tab("/"))
  first.click(editor)
  second.click(editor)
  second.type(field, "Newer")
  second.click("Save")
  newer = stored_text(second)

  first.click(button)
  expect stored_text(second) == newer
  first.click("Keep editing")
  expect stored_text(second) == newer
  first.click(button)
  first.click("{button} anyway")
  expect stored_text(second) != newer and first.count(css("dialog")) == 0
}
