// The project that's being worked on, the program that's open, and what the clauses make of it.
import json
import storage
import extra/sortable { Move }
import extra/undo { History }
import ./rules/clause { Clause }
import ./rules/project { Limit, Program, Project }
import ./rules/review { Review }
import ./rules/sample

const project_key = "project"

var chosen_name = ""
var history = History<Project>.new(max_steps: 100)

// Moves of the limit's slider are one step to undo, until something else is changed.
var is_moving_limit = false

live saved = storage.slot(
  project_key,
  sample.kent,
  from_text: Project.decode,
  on.outside_change: if @withheld is none { start_from_stored() },
)

// The last stored text whose work this tab has shown. The slot misses other tabs' saves while its
// own has failed, or the tab is frozen.
var seen_text = Storage.get(:local, project_key)

// This tab's project, while saving it would erase work from another that it hasn't shown.
var withheld: Project? = none

live current = @withheld else @saved.value

// The texts of stored projects that couldn't be read, until each is dismissed.
pub var damaged_texts = find_damaged()
live other_tabs = storage.watch(project_key, on.outside_change: hear_other_tab())

pub live can_undo = @history.can_undo()
pub live can_redo = @history.can_redo()
pub live is_at_odds = @withheld is not none
pub live has_unsaved_changes = @saved.has_failed or @is_at_odds
pub live is_sample = @current == sample.kent
pub live programs = @current.programs
pub live clauses = @current.clauses
pub live limit = @current.limit
pub live abbreviations = @current.abbreviations

pub live recordings = @programs.map(it => it.recording(@abbreviations))
pub live reviews = @recordings.map(it => Review(it, @clauses, @limit))

live chosen = @programs.find_where(it => it.name == @chosen_name) else 0
pub live program = @programs[@chosen]
pub live recording = @recordings[@chosen]
pub live report = @reviews[@chosen]

pub fn choose(name: Str) { @chosen_name = name }

pub fn clause_with(id: Int) -> Clause? { @clauses.first_where(it => it.id == id) }

pub fn file_text() -> Text { json.encode(@current) }

pub fn set_limit(limit: Limit) {
  if limit == @limit { return }
  if not @is_moving_limit { @history.record(@current) }
  store(Project { ..@current, limit })
  @is_moving_limit = true
}

pub fn save_clause(written: Clause) {
  change_to(Project { ..@current, clauses: project.with_clause(@clauses, written) })
}

pub fn remove_clause(id: Int) {
  change_to(Project { ..@current, clauses: @clauses.filter(it => it.id != id) })
}

pub fn move_clause(move: Move<Int>) {
  var work = copy @current
  move.apply(edit work.clauses, it => it.id)
  change_to(work)
}

pub fn save_abbreviations(listed: List<Text>) {
  change_to(Project { ..@current, abbreviations: listed })
}

pub fn problem_with(program: Program, former_name: Text?) -> Text? {
  @current.problem_with(program, former_name)
}

pub fn save_program(program: Program, former_name: Text?) {
  var work = copy @current
  if not work.save_program(program, former_name) { return }
  change_to(work)
  choose(program.name)
}

pub fn remove_program(name: Str) {
  var work = copy @current
  work.remove_program(name)
  change_to(work)
}

// Replaces the project, as one step to undo.
pub fn change_to(work: Project) {
  if work == @current { return }
  @history.record(@current)
  store(work)
}

pub fn undo() {
  var work = copy @current
  if @history.undo(edit work) { store(work) }
}

pub fn redo() {
  var work = copy @current
  if @history.redo(edit work) { store(work) }
}

pub fn dismiss_damaged(text: Str) {
  // Changes that had no room beside the damaged text are saved in its place.
  work = copy @current
  for key in damaged_keys() {
    if Storage.get(:local, key) != text { continue }
    _ = Storage.set(:local, key, none)
    if key == project_key { store(work) }
  }

  @damaged_texts = find_damaged()
}

// A damaged text stays where it is until the next save, when the slot gives it a key of its own.
fn damaged_keys() -> List<Text> {
  var keys = Storage.keys(:local).filter(key => key.starts_with("{project_key}.unread"))
  if Storage.get(:local, project_key) is some(text) and Project.decode(text) is none {
    keys.push(project_key)
  }

  keys
}

fn find_damaged() -> List<Text> {
  Set.of(damaged_keys().filter_map(key => Storage.get(:local, key))).keys()
}

// Every change comes through here, so none is saved over work that this tab hasn't shown.
fn store(work: Project) {
  @is_moving_limit = false
  if @is_at_odds or has_unseen_work() { @withheld = work } else { overwrite(work) }
}

fn overwrite(work: Project) {
  @saved.set(work)
  @withheld = none
  @seen_text = Storage.get(:local, project_key)
}

// A damaged text doesn't count, since a save keeps it.
fn has_unseen_work() -> Bool {
  text = Storage.get(:local, project_key) else return false
  text != @seen_text and Project.decode(text) is some(theirs) and theirs != @current
}

fn hear_other_tab() {
  @damaged_texts = find_damaged()
  if not @saved.has_failed { return }
  if has_unseen_work() {
    @withheld = @current
  } else {
    @seen_text = Storage.get(:local, project_key)
  }
}

pub fn save_over_other_tab() { overwrite(copy @current) }

pub fn load_from_other_tab() {
  // Only a save makes the slot let go of a value that it failed to save.
  stored = Storage.get(:local, project_key) else ""
  overwrite(Project.decode(stored) else copy @current)
  start_from_stored()
}

fn start_from_stored() {
  @seen_text = Storage.get(:local, project_key)
  @is_moving_limit = false
  @history.clear()
}
