import ./review { Review, Tally }
import ./sample { kent }

test "a saved clause keeps its place, and a new one goes last with an id of its own" {
  changed = with_clause(kent.clauses, Clause { id: 2, heard: "a" })
  expect changed.size == 6 and changed[1].heard == "a"
  expect with_clause([Clause { id: 9 }, Clause { id: 2 }], Clause {}).map(it => it.id) == [9, 2, 10]
}

test "clauses follow a program to its new name" {
  var work = copy kent
  expect work.save_program(Program { name: "News at Six" }, "Evening News")
  expect work.programs.map(it => it.name) == ["News at Six", "Garden Hour", "Saturday Sport"]
  expect work.clauses[0].programs == ["News at Six", "Saturday Sport"]
}

test "two programs can't share a name" {
  var work = copy kent
  expect not work.save_program(Program { name: "garden hour" }, each(none, some("Evening News")))
  expect work == kent
}

test "removing programs never widens a clause, and leaves the last one" {
  var work = copy kent
  for name in ["Evening News", "Saturday Sport", "Garden Hour"] { work.remove_program(name) }

  expect work.programs.map(it => it.name) == ["Garden Hour"]
  expect not work.clauses[0].is_for("Garden Hour")
}

test "a program can't pick up a deleted one's clauses by being renamed" {
  var work = copy kent
  work.remove_program("Saturday Sport")
  expect not work.save_program(Program { name: "Saturday Sport" }, "Garden Hour")

  // The news has those clauses already, and a new program takes the deleted one's place.
  expect work.save_program(Program { name: "Saturday Sport" }, each(some("Evening News"), none))
}

test "a project's file reads back, unless it has been damaged" {
  file = json.encode(kent)
  expect Project.read(file) == kent
  (good, bad) = each(
    (`"id":2`, `"id":1`),
    (`"id":2`, `"id":0`),
    (`"limit":900`, `"limit":-100`),
    (`"heard":"um"`, `"heard":""`),
    (`"Mrs"`, `"et al"`),
    ("Garden Hour", "evening news"),
    ("0:02.6", "soon"),
  )

  expect Project.read(file.replace(good, bad)) is none
}

test "the sample has the findings that were written into it" {
  tallies = kent.programs.map(
    it => Review(it.recording(kent.abbreviations), kent.clauses, kent.limit).tally
  )
  expect tallies == [
    Tally { fixed: 6, broken: 1, left: 4 },
    Tally { fixed: 2, left: 2 },
    Tally { fixed: 4, left: 2 },
  ]
}

test "a new program goes last, and gets only the clauses that are for all programs" {
  var work = copy kent
  expect work.save_program(Program { name: "Travel" }, none)
  expect work.programs.last()?.name == "Travel" and work.clauses == kent.clauses
  expect clause.patterns_for(work.clauses, "Travel").map(it => it.clause_id) == [2, 3, 4, 5, 6]
}

test "a clause can be added to a file that has the largest id" {
  file = json.encode(kent).replace(`"id":2`, "\"id\":{Int.max_value()}")
  work = Project.read(file) else panic("it's a project")
  expect with_clause(work.clauses, Clause { heard: "a" }).size == 7
}

test "a file keeps a switch that's off, and a list of abbreviations that has been emptied" {
  programs = [Program { name: "News", follows_sentences: false }]
  work = Project { ..kent, programs, abbreviations: [] }
  expect Project.read(json.encode(work)) == work
}
