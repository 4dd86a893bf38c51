import ./helpers

test "a program gets the clauses that are on and meant for it, in order" {
  clauses = [
    Clause { id: 4, heard: "a", programs: ["Sport", "News"] },
    Clause { id: 3, heard: "b", programs: ["Sport"] },
    Clause { id: 2, heard: "c", is_on: false },
    Clause { id: 5, heard: "…" },
    Clause { id: 1, heard: "d" },
  ]

  expect patterns_for(clauses, "News").map(it => it.clause_id) == [4, 1]
}

test "each condition goes to its own side of the pattern" {
  written = Clause {
    id: 1,
    heard: "Seven Oaks,",
    replacement: " The  Vine ",
    only_after: ["a"],
    never_after: ["b"],
    only_before: ["c"],
    never_before: ["d e"],
  }

  expect written.pattern()
    == helpers.pattern(
      "seven oaks",
      "The Vine",
      only_after: ["a"],
      never_after: ["b"],
      only_before: ["c"],
      never_before: ["d e"],
    )
}

test "a clause that makes no sense says why" {
  expect Clause { heard: "um" }.problem() is none
  expect Clause { heard: " … " }.problem() == "Enter the words that the recognizer hears."
  expect Clause { heard: "a", never_after: ["."] }.problem()
    == "Clauses ignore punctuation, so “.” can’t be a condition."
  expect Clause { heard: "a", only_before: ["Pier"], never_before: ["pier"] }.problem()
    == "“Pier” can’t be both required and forbidden."
  expect Clause { heard: "a", only_after: ["in", "at"], never_after: ["At,"] }.problem()
    == "“at” can’t be both required and forbidden."
  expect Clause { heard: "a", only_before: ["pier"], never_after: ["pier"] }.problem() is none
}

test "a clause for a sentence's start may have any condition but Only after" {
  condition = Condition.all[each(0..4)]
  var written = Clause { heard: "well", only_at_start: true }
  written.phrases(condition).push("oh")
  expect (written.problem() is not none) == (condition == :only_after)
}

test "only a clause that shows nothing can take the comma before it" {
  filler = Clause { heard: "um", replacement: each("", " "), takes_comma: true }
  expect filler.problem() is none and filler.pattern()?.takes_comma == true

  replacing = Clause { ..filler, replacement: each("uh", "…") }
  expect replacing.problem() == "Only a clause that shows nothing can take the comma before it."
  expect replacing.pattern()?.takes_comma == false
}
