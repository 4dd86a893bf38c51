// The project that's being worked on, the program that's open, and what the clauses make of it.
import storage
import ./rules/clause { Clause }
import ./rules/review { Review }
import ./rules/sample

live saved = storage.slot("project", sample.kent)

var chosen_name = ""

pub live is_sample = @saved.value == sample.kent
pub live programs = @saved.value.programs
pub live clauses = @saved.value.clauses
pub live limit = @saved.value.limit

pub live recordings = @programs.map(it => it.recording())
pub live reviews = @recordings.map(it => Review(it, @clauses, @limit))

live chosen = @programs.find_where(it => it.name == @chosen_name) else 0
pub live program = @programs[@chosen]
pub live recording = @recordings[@chosen]
pub live report = @reviews[@chosen]

pub fn choose(name: Str) { @chosen_name = name }

pub fn clause_with(id: Int) -> Clause? { @clauses.first_where(it => it.id == id) }
