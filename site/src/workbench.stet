// The project that's being worked on, the program that's open, and what the clauses make of it.
import json
import storage
import extra/sortable { Move }
import extra/undo { History }
import ./rules/clause { Clause }
import ./rules/project { Limit, Program, Project }
import ./rules/review { Review }
import ./rules/sample

const project_key = "project"

var chosen_name = ""
var history = History<Project>.new(max_steps: 100)

// Moves of the limit's slider are one step to undo, until something else is changed.
var is_moving_limit = false

live saved = storage.slot(
  project_key,
  sample.kent,
  from_text: Project.decode,
  on.outside_change: forget_history(),
)

// The texts of stored projects that couldn't be read, until each is dismissed.
pub var damaged_texts = find_damaged()
live other_tabs = storage.watch(project_key, on.outside_change: @damaged_texts = find_damaged())

pub live can_undo = @history.can_undo()
pub live can_redo = @history.can_redo()
pub live has_failed_to_save = @saved.has_failed
pub live is_sample = @saved.value == sample.kent
pub live programs = @saved.value.programs
pub live clauses = @saved.value.clauses
pub live limit = @saved.value.limit
pub live abbreviations = @saved.value.abbreviations

pub live recordings = @programs.map(it => it.recording(@abbreviations))
pub live reviews = @recordings.map(it => Review(it, @clauses, @limit))

live chosen = @programs.find_where(it => it.name == @chosen_name) else 0
pub live program = @programs[@chosen]
pub live recording = @recordings[@chosen]
pub live report = @reviews[@chosen]

pub fn choose(name: Str) { @chosen_name = name }

pub fn clause_with(id: Int) -> Clause? { @clauses.first_where(it => it.id == id) }

pub fn file_text() -> Text { json.encode(@saved.value) }

pub fn set_limit(limit: Limit) {
  if limit == @limit { return }
  if not @is_moving_limit { @history.record(@saved.value) }
  @is_moving_limit = true
  @saved.change(it => it.limit = limit)
}

pub fn save_clause(written: Clause) {
  change_to(Project { ..@saved.value, clauses: project.with_clause(@clauses, written) })
}

pub fn remove_clause(id: Int) {
  change_to(Project { ..@saved.value, clauses: @clauses.filter(it => it.id != id) })
}

pub fn move_clause(move: Move<Int>) {
  var work = copy @saved.value
  move.apply(edit work.clauses, it => it.id)
  change_to(work)
}

pub fn save_abbreviations(listed: List<Text>) {
  change_to(Project { ..@saved.value, abbreviations: listed })
}

pub fn problem_with(program: Program, former_name: Text?) -> Text? {
  @saved.value.problem_with(program, former_name)
}

pub fn save_program(program: Program, former_name: Text?) {
  var work = copy @saved.value
  if not work.save_program(program, former_name) { return }
  change_to(work)
  choose(program.name)
}

pub fn remove_program(name: Str) {
  var work = copy @saved.value
  work.remove_program(name)
  change_to(work)
}

// Replaces the project, as one step to undo.
pub fn change_to(work: Project) {
  if work == @saved.value { return }
  @history.record(@saved.value)
  store(work)
}

pub fn undo() {
  var work = copy @saved.value
  if @history.undo(edit work) { store(work) }
}

pub fn redo() {
  var work = copy @saved.value
  if @history.redo(edit work) { store(work) }
}

pub fn dismiss_damaged(text: Str) {
  // Changes that had no room beside the damaged text are saved in its place.
  work = copy @saved.value
  for key in damaged_keys() {
    if Storage.get(:local, key) != text { continue }
    _ = Storage.set(:local, key, none)
    if key == project_key { store(work) }
  }

  @damaged_texts = find_damaged()
}

// A damaged text stays where it is until the next save, when the slot gives it a key of its own.
fn damaged_keys() -> List<Text> {
  var keys = Storage.keys(:local).filter(key => key.starts_with("{project_key}.unread"))
  if Storage.get(:local, project_key) is some(text) and Project.decode(text) is none {
    keys.push(project_key)
  }

  keys
}

fn find_damaged() -> List<Text> {
  Set.of(damaged_keys().filter_map(key => Storage.get(:local, key))).keys()
}

fn store(work: Project) {
  @is_moving_limit = false
  @saved.set(work)
}

fn forget_history() {
  @is_moving_limit = false
  @history.clear()
}
