// All of a captioner's work, as it's saved: programs, clauses, hold limit and abbreviations.
import json { Json }
import text_search
import unicode
import ./clause { Clause }
import ./older_projects
import ./review { Recording }
import ./sentences
import ./transcript
import ./words

// The slider offers limits up to three seconds, in tenths.
pub const limit_step = 100
pub const max_limit = 3000

pub type Limit = Int where 0 <= it <= max_limit and it % limit_step == 0

pub data Program {
  key name: Text = "",
  transcript: Text = "",
  corrected: Text = "",
  counts_capitals: Bool = true,
  follows_sentences: Bool = true,
}

pub Program is Json

// The editor lets no unreadable transcript in, and the page points out one that came another way.
pub fn Program.recording(self, abbreviations: [Text]) -> Recording {
  spoken = transcript.read(@transcript) catch _ { [] }
  heard = sentences.marked(spoken, abbreviations, @follows_sentences)
  Recording(@name, heard, transcript.prose(@corrected, @transcript), @counts_capitals)
}

pub data Project {
  programs: List<Program>,
  clauses: List<Clause>,
  limit: Limit,
  abbreviations: List<Text> = ["Mr", "Mrs", "Ms", "Dr", "St"],
} where not programs.is_empty()

pub Project is Json

// Reads a project as it's stored. A clause that couldn't be saved today is kept, and switched off.
pub fn Project.decode(text: Str) -> Project? {
  spec stored = json.try_decode<Project>(text)
  claim (result is none) == (stored is none)
  claim if result is some(work) and stored is some(before) {
    work.programs == before.programs
      and work.limit == before.limit
      and work.abbreviations == before.abbreviations
      and work.clauses.size == before.clauses.size
      and every at, written in before.clauses {
        work.clauses[at] == Clause { ..written, is_on: written.is_on and written.problem() is none }
      }
  }

  var found = try json.try_decode<Project>(text)
  for edit written in found.clauses {
    if written.problem() is not none { written.is_on = false }
  }

  found
}

// Reads a project's file. It's none unless some version of the page could have written it.
pub fn Project.read(text: Str) -> Project? {
  // Whatever ids the file had, there's room for the next.
  claim if result is some(work) {
    every written in work.clauses { clause.unsaved < written.id <= work.clauses.size }
  }

  var found = try Project.decode(text)
  if not found.has_distinct_keys() or not older_projects.could_have_saved(found) { return none }
  for at, edit written in found.clauses { written.id = at + 1 }

  found
}

// Whether each program has a name of its own, and each clause an id.
fn Project.has_distinct_keys(self) -> Bool {
  Set.of(@programs.map(it => unicode.name_key(it.name))).size == @programs.size
    and Set.of(@clauses.map(it => it.id)).size == @clauses.size
    and @clauses.all(it => it.id > clause.unsaved)
}

// The clauses as they'd be if this one were saved. It's added if it's new, or has been deleted.
pub fn with_clause(take clauses: List<Clause>, saved: Clause) -> List<Clause> {
  // No clause moves, so saving one never changes which wins a tie.
  claim every at, written in old clauses {
    at < result.size
      and result[at].id == written.id
      and (written.id == saved.id or result[at] == written)
  }

  claim if (old clauses).find_where(it => it.id == saved.id) is some(at) {
    result.size == (old clauses).size and result[at] == saved
  } else {
    result.size == (old clauses).size + 1
      and result.last() is some(added)
      and added == Clause { ..saved, id: added.id }
      and every written in old clauses { written.id < added.id }
  }

  if clauses.find_where(it => it.id == saved.id) is some(at) {
    clauses[at] = saved
  } else {
    last_id = clauses.map(it => it.id).max() else clause.unsaved
    clauses.push(Clause { ..saved, id: last_id + 1 })
  }

  clauses
}

// What stops a list of abbreviations from being saved, if anything.
pub fn abbreviations_problem(listed: [Text]) -> Text? {
  entry = try listed.first_where(it => words.phrase(it).size != 1)
  "“{entry}” isn’t one word."
}

fn is_whole_of(name: Str, typed: Str) -> Bool { unicode.name_key(name) == unicode.name_key(typed) }

// The program that some typed text chooses, or else that text.
pub fn name_meant(typed: Str, names: [Text]) -> Text {
  spec is_whole = any name in names { is_whole_of(name, typed) }
  claim if is_whole { names.has(result) and is_whole_of(result, typed) }

  // Part of a name chooses it only if no other name could have been meant.
  spec having = names.filter(name => text_search.contains(name, typed))
  claim if not is_whole {
    result == (if having.size == 1 { having[0] } else { typed })
  }

  if names.first_where(name => is_whole_of(name, typed)) is some(name) { return name }
  [only] = names.filter(name => text_search.contains(name, typed)) else return typed
  only
}

expect name_meant("news", ["Evening News", "News"]) == "News"

// Whether a program may have this name. `former_name` is none for a new program.
fn Project.is_name_free(self, name: Str, former_name: Text?) -> Bool {
  @programs.all(it => it.name == former_name or unicode.name_key(it.name) != unicode.name_key(name))
}

// A clause that would spread to a program if it were renamed, since it names a deleted one.
fn Project.clause_gained(self, name: Str, former_name: Text?) -> Clause? {
  former = try former_name
  @clauses.first_where(it => it.is_for(name) and not it.is_for(former))
}

// What stops a program from being saved, if anything.
pub fn Project.problem_with(self, program: Program, former_name: Text?) -> Text? {
  if program.name.is_blank() { return "Give the program a name." }
  if not @is_name_free(program.name, former_name) { return "Another program has that name." }
  if @clause_gained(program.name, former_name) is some(gained) {
    return "The clause “{gained.title()}” would spread to a program of that name. Edit it first."
  }

  transcript.first_fault(program.transcript)?.message()
}

// Whether a clause is as it was, but for the new name. So it neither spreads nor loses a program.
spec fn follows_renaming(before: Clause, after: Clause, former_name: Text?, name: Text) -> Bool {
  after == Clause { ..before, programs: after.programs }
    and (every it in before.programs {
      after.programs.has(if it == former_name { name } else { it })
    })
    and every it in after.programs {
      any was in before.programs {
        it == (if was == former_name { name } else { was })
      }
    }
}

// Adds a program or changes one, whose clauses follow it to its new name.
// Returns false if that name is taken, or would bring it another program's clauses.
pub fn Project.save_program(edit self, saved: Program, former_name: Text?) -> Bool {
  claim result
    == (old @is_name_free(saved.name, former_name)
      and old @clause_gained(saved.name, former_name) is none)
  claim if result { @programs.has(saved) } else { identical(self, old self) }
  claim @clauses.size == (old @clauses).size
  claim if result {
    every at, written in old @clauses {
      follows_renaming(written, @clauses[at], former_name, saved.name)
    }
  }

  // No other program's texts are lost.
  claim every other in old @programs { other.name == former_name or @programs.has(other) }

  // A program that's renamed has just the clauses that it had, and so does each of the others.
  claim if result and former_name is some(former) {
    every at, written in old @clauses { @clauses[at].is_for(saved.name) == written.is_for(former) }
  }

  claim every other in old @programs {
    if other.name != former_name {
      every at, written in old @clauses {
        @clauses[at].is_for(other.name) == written.is_for(other.name)
      }
    }
  }

  if not @is_name_free(saved.name, former_name) { return false }
  if @clause_gained(saved.name, former_name) is not none { return false }
  if @programs.find_where(it => it.name == former_name) is some(at) {
    @programs[at] = saved
  } else {
    @programs.push(saved)
  }

  for edit written in @clauses {
    renamed = written.programs.map(name => if name == former_name { saved.name } else { name })
    written.programs = Set.of(renamed).keys()
  }

  true
}

// The clauses go on naming the program, since one that named no program would apply to them all.
// The last program can't be removed.
pub fn Project.remove_program(edit self, name: Str) {
  claim @clauses == old @clauses
  claim every other in old @programs { other.name == name or @programs.has(other) }

  rest = @programs.filter(it => it.name != name)
  if not rest.is_empty() { @programs = rest }
}

pub fn Project.blank() -> Project {
  Project { programs: [Program { name: "My program" }], clauses: [], limit: 1000 }
}
