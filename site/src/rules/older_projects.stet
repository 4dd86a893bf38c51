// What a project from an earlier version of the page may hold, though it couldn't be saved today.
//
// - It may lack a field that was added since, which then has its default.
// - A clause or an abbreviation may use as a word what's now punctuation. `Project.decode` switches
//   such a clause off.
// - A transcript may have a fault after a carriage return, which was once taken for a space. The
//   page names the line.
import unicode
import ./clause { Clause, Condition }
import ./project { Program, Project }
import ./punctuation { is_hyphen, is_punctuation }
import ./words

// Whether this version or an earlier one could have saved each part of a project.
pub fn could_have_saved(work: Project) -> Bool {
  work.clauses.all(allows_clause)
    and work.abbreviations.all(it => allows_abbreviation(it))
    and work.programs.all(it => allows_program(it, work))
}

fn allows_clause(written: Clause) -> Bool {
  written.problem() is none
    or has_newer_marks(written.heard)
    or Condition.all.any(condition => written.phrases(condition).any(it => has_newer_marks(it)))
}

fn allows_abbreviation(entry: Text) -> Bool {
  project.abbreviations_problem([entry]) is none or has_newer_marks(entry)
}

fn allows_program(program: Program, work: Project) -> Bool {
  as_once_read = Program { ..program, transcript: program.transcript.replace("\r", " ") }
  work.problem_with(program, program.name) is none
    or work.problem_with(as_once_read, program.name) is none
}

// The only marks that every version has known.
const first_marks = ".,;:!?¿¡…—– \"'“”‘’„«»()[]。、，！？"

// Whether a text has punctuation that was once taken for a word, or part of one: hyphens that stand
// alone, several hyphens for a long dash, or a mark that wasn't among the first.
fn has_newer_marks(text: Str) -> Bool {
  unicode.words(text).any(word => word.chars.any(is_hyphen) and words.is_only_marks(word))
    or words.with_long_dashes(text) != text
    or text.chars.any(char => is_punctuation(char) and not first_marks.chars.any(it => it == char))
}
