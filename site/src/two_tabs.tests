// What becomes of each tab's work when one of them has changes that couldn't be saved.
import json
import random
import test_tabs { BrowserTab, css, open_blank_tab, open_tab }
import ./rules/clause { Clause }
import ./rules/project { Limit, Program, Project }

with test_tabs

const corrections = "an hour of corrections"

fn corrected_copy(tab: BrowserTab) -> Text {
  tab.click("Edit program")
  found = tab.value("Corrected copy")
  tab.click("Cancel")
  found
}

// The first tab fails to save that a clause is off, and then the second saves some corrections.
fn tabs_at_odds() -> (BrowserTab, BrowserTab) {
  (first, second) = (open_tab("/"), open_tab("/"))
  first.set_storage_full(true)
  first.click("Use deal → Deal")
  first.set_storage_full(false)
  second.click("Edit program")
  second.type("Corrected copy", corrections)
  second.click("Save")
  (first, second)
}

test "a tab whose save failed doesn't erase the corrections that another has saved since" {
  set_time_limit(3m)
  (first, second) = tabs_at_odds()
  step = each("Undo", "Use um → nothing", "Hold limit")
  if step == "Hold limit" { first.type(step, "1500") } else { first.click(step) }
  expect second.stored(:local, "project")?.contains(corrections) == true
  second.reload()
  expect corrected_copy(second) == corrections
}

const small = Project {
  programs: [Program { name: "News" }],
  clauses: [Clause { id: 1, heard: "um" }, Clause { id: 2, heard: "er" }],
  limit: 0,
}

// All that the steps below can change, which is the limit and which clauses are on.
data State { limit: Text, switches: List<Bool> }

fn shown_in(tab: BrowserTab) -> State {
  switches = small.clauses.map(it => tab.is_checked("Use {it.title()}"))
  State { limit: tab.value("Hold limit"), switches }
}

fn stored_by(tab: BrowserTab) -> State {
  work = Project.decode(tab.stored(:local, "project") else "") else panic("it's a project")
  State { limit: "{work.limit}", switches: work.clauses.map(it => it.is_on) }
}

type Step = flip | move_limit | save_editor | undo | redo | fill_or_empty | save_unheard

// A tab that's frozen doesn't hear of a save.
fn Step.take_in(self, tab: BrowserTab, new_limit: Limit) {
  match self {
    :flip => tab.click("Use um → nothing")
    :move_limit => tab.type("Hold limit", "{new_limit}")
    :save_editor => {
      tab.click("Edit er → nothing")
      tab.press_in("When it hears", "enter")
    }
    :undo => if tab.is_enabled("Undo") { tab.click("Undo") }
    :redo => if tab.is_enabled("Redo") { tab.click("Redo") }
    :save_unheard => {
      tab.store(
        :local,
        "project",
        json.encode(Project { ..small, limit: new_limit }),
        is_heard: false,
      )
    }
    :fill_or_empty => {}
  }
}

// No question is ever answered here, so nothing may be lost.
test "whatever two tabs do, neither erases work that it hasn't shown, or loses its own" {
  set_time_limit(5m)
  (seeds, opening): (Int, List<Step>) = each(
    (0, []),
    (10, [:fill_or_empty, :flip, :fill_or_empty]),
    (20, [:flip, :fill_or_empty, :move_limit, :fill_or_empty]),
  )

  var rng = random.new(u64(seeds + each(0..4)))
  first = open_blank_tab()
  first.store(:local, "project", json.encode(small))
  first.visit("/")
  tabs = [first, open_tab("/")]
  var is_full = false, has_seen = [true, true], has_unsaved = [false, false]
  for at in 0..12 {
    (actor, step) = (rng.below(2), opening.get(at) else Step.all[rng.below(Step.all.size)])
    if step == :fill_or_empty {
      is_full = not is_full
      for tab in tabs { tab.set_storage_full(is_full) }
    }

    (stored, shown) = (stored_by(first), tabs.map(it => shown_in(it)))
    if step == :save_unheard and is_full { continue }
    step.take_in(tabs[actor], (at + 1) * 100)
    is_saved_over = stored_by(first) != stored
    if is_saved_over {
      expect step == :save_unheard or has_seen[actor]
      has_seen = [false, false]
    }

    for i, tab in tabs {
      is_changed = shown_in(tab) != shown[i]
      if i != actor and has_unsaved[i] { expect not is_changed }
      if shown_in(tab) == stored_by(tab) {
        (has_seen[i], has_unsaved[i]) = (true, false)
      } else if is_changed {
        has_unsaved[i] = true
      }
    }
  }

  stored = stored_by(first)
  for i, tab in tabs {
    asked = tab.browser_messages().size
    tab.reload()
    if has_unsaved[i] { expect tab.browser_messages()[asked..] == ["Leave site?"] }
    expect shown_in(tab) == stored
  }
}
