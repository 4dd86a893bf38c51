import json
import ./sample { kent }

test "an older clause that took a mark for a word opens switched off, and changes no other" {
  older = Clause {
    ..each(
      Clause { heard: "-" },
      Clause { heard: "-- -," },
      Clause { heard: "a", only_after: ["in", "-"] },
      Clause { heard: "a", never_after: ["--"] },
      Clause { heard: "a", only_before: ["-"] },
      Clause { heard: "a", never_before: ["-"] },
      Clause { heard: "a", only_before: ["- fell"], never_before: ["fell"] },
      Clause { heard: "।" },
      Clause { heard: "a", never_after: ["「"] },
      Clause { heard: "a", only_before: ["fell›"], never_before: ["fell"] },
      Clause { heard: "a", only_before: ["fell--"], never_before: ["fell"] },
      Clause { heard: "a", only_before: ["fell--and"], never_before: ["fell—and"] },
    ),
    id: 7,
  }

  sound = Clause { id: 8, heard: "5 - 3", never_before: ["- fell"] }
  file = json.encode(Project { ..kent, clauses: kent.clauses + [older, sound] })
  opened = Project { ..kent, clauses: kent.clauses + [Clause { ..older, is_on: false }, sound] }
  expect Project.decode(file) == opened and Project.read(file) == opened
  expect Project.read(json.encode(opened)) == opened
}

test "an older file opens though an abbreviation is only punctuation now" {
  work = Project { ..kent, abbreviations: ["Dr", each("।", "\{\}")] }
  expect Project.read(json.encode(work)) == work
}

test "an older project has the five abbreviations, and its programs follow their sentences" {
  older =
    `{"programs":[{"name":"News","transcript":"0 Mrs. Ms. Prof. Green"}],"clauses":[],"limit":0}`
  work = each(Project.decode(older), Project.read(older)) else panic("it's a project")
  expect work.abbreviations == ["Mr", "Mrs", "Ms", "Dr", "St"]
  expect work.programs[0].recording(work.abbreviations).heard.map(it => it.ends_sentence)
    == [false, false, true, true]
}

test "an older project's clauses take no comma" {
  older = `{"programs":[{"name":"News"}],"clauses":[{"id":1,"heard":"um","replacement":"","is_on":true}],"limit":0}`
  work = each(Project.decode(older), Project.read(older)) else panic("it's a project")
  expect work.clauses == [Clause { id: 1, heard: "um", takes_comma: false }]
}
