// The project that's being worked on, the program that's open, and what the clauses make of it.
import json
import extra/sortable { Move }
import extra/undo { History }
import ./rules/clause { Clause }
import ./rules/project { Limit, Program, Project }
import ./rules/review { Review }
import ./rules/sample
import ./saving

var chosen_name = ""
var history = History<Project>.new(max_steps: 100)

// Moves of the limit's slider are one step to undo, until something else is changed.
var is_moving_limit = false

pub live saved = saving.saved_project(on.outside_change: forget_history())
pub live current = @saved.value

pub live can_undo = @history.can_undo()
pub live can_redo = @history.can_redo()
pub live is_sample = @current == sample.kent
pub live programs = @current.programs
pub live clauses = @current.clauses
pub live limit = @current.limit
pub live abbreviations = @current.abbreviations

pub live recordings = @programs.map(it => it.recording(@abbreviations))
pub live reviews = @recordings.map(it => Review(it, @clauses, @limit))

live chosen = @programs.find_where(it => it.name == @chosen_name) else 0
pub live program = @programs[@chosen]
pub live recording = @recordings[@chosen]
pub live report = @reviews[@chosen]

pub fn choose(name: Str) { @chosen_name = name }

pub fn clause_with(id: Int) -> Clause? { @clauses.first_where(it => it.id == id) }

pub fn program_named(name: Str) -> Program? { @programs.first_where(it => it.name == name) }

pub fn file_text() -> Text { json.encode(@current) }

pub fn set_limit(limit: Limit) {
  if limit == @limit { return }
  if not @is_moving_limit { @history.record(@current) }
  store(Project { ..@current, limit })
  @is_moving_limit = true
}

pub fn save_clause(written: Clause) {
  change_to(Project { ..@current, clauses: project.with_clause(@clauses, written) })
}

pub fn remove_clause(id: Int) {
  change_to(Project { ..@current, clauses: @clauses.filter(it => it.id != id) })
}

pub fn move_clause(move: Move<Int>) {
  var work = copy @current
  move.apply(edit work.clauses, it => it.id)
  change_to(work)
}

pub fn save_abbreviations(listed: List<Text>) {
  change_to(Project { ..@current, abbreviations: listed })
}

pub fn problem_with(program: Program, former_name: Text?) -> Text? {
  @current.problem_with(program, former_name)
}

pub fn save_program(program: Program, former_name: Text?) {
  var work = copy @current
  if not work.save_program(program, former_name) { return }
  change_to(work)
  choose(program.name)
}

pub fn remove_program(name: Str) {
  var work = copy @current
  work.remove_program(name)
  change_to(work)
}

// Replaces the project, as one step to undo.
pub fn change_to(work: Project) {
  if work == @current { return }
  @history.record(@current)
  store(work)
}

pub fn undo() {
  var work = copy @current
  if @history.undo(edit work) { store(work) }
}

pub fn redo() {
  var work = copy @current
  if @history.redo(edit work) { store(work) }
}

// Replaces the project, with no step to undo.
pub fn store(work: Project) {
  @is_moving_limit = false
  @saved.set(work)
}

// Otherwise Undo would erase another tab's work.
fn forget_history() {
  @is_moving_limit = false
  @history.clear()
}
