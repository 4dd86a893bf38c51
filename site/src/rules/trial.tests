import ./helpers { first_mistake, recorded, suggestion, town }
import ./sample { kent }

test "a trial counts the draft's own uses, and what all the clauses do in every program" {
  draft = Clause { heard: "made stone", replacement: "Maidstone" }
  tried = Trial(
    draft,
    kent.clauses,
    kent.programs.map(it => it.recording(kent.abbreviations)),
    kent.limit,
  )
  expect tried.uses == 5 and tried.total == Tally { fixed: 16, broken: 2, left: 4 }
  expect tried.sightings.map(it => "{it.program} {it.finding.verdict.name}")
    == ["1 broken", "0 fixed", "0 fixed", "1 fixed", "2 fixed"]
}

test "a suggested clause fixes its miss, and doesn't double the punctuation" {
  recording = recorded("0 in “Seven oaks,” today", "in “Sevenoaks,” today")
  suggested = suggestion(recording)
  expect suggested == Clause { heard: "seven oaks", replacement: "Sevenoaks" }
  expect Trial(suggested, [], [recording], 900).total == Tally { fixed: 1 }
}

test "no clause is suggested for words that were never heard, or for more than six" {
  (heard, corrected, is_suggested) = each(
    ("good all", "good evening all", false),
    ("a b c d e f", "x", true),
    ("a b c d e f g", "x", false),
    ("x", "a b c d e f g", false),
  )

  recording = recorded("0 {heard}", corrected)
  suggested = suggested_clause(first_mistake(recording, []), recording)
  expect (suggested is not none) == is_suggested
}

test "each exception that's offered keeps the clause away from the new mistake" {
  recording = recorded("0 wind Felled seven oaks, down here", "wind Felled seven oaks, down here")
  offered = exceptions(first_mistake(recording, [town]), recording)
  expect offered == [(Condition.never_after, "felled"), (Condition.never_before, "down")]
  for (condition, word) in offered {
    var draft = copy town
    draft.phrases(condition).push(word)
    expect Trial(draft, [town], [recording], 900).uses == 0
  }
}

test "no exception is offered for a side that has no word" {
  recording = recorded(each("0 seven oaks", "0 — seven oaks …"), "seven oaks")
  expect exceptions(first_mistake(recording, [town]), recording).is_empty()
}

test "no exception is offered from another sentence" {
  (heard, expected) = each(
    ("It rained. Seven oaks came", "came"),
    ("in seven oaks! It rained", "in"),
    ("so\n1 - seven oaks\n2 - so", ""),
    ("Dr. seven oaks... so", "dr so"),
  )

  recording = recorded("0 {heard}", heard.replace("\n1", "").replace("\n2", ""))
  expect exceptions(first_mistake(recording, [town]), recording).map(it => it.1).join(" ")
    == expected
}

test "a wrong capital offers the exceptions that keep away the removal which left it" {
  filler = Clause { id: 1, heard: "um" }
  recording = recorded("0 Um, eggs are up", "eggs are up")
  expect exceptions(first_mistake(recording, [filler]), recording)
    == [(Condition.never_before, "eggs")]
  expect Trial(filler, [], [recording], 900).sightings[0].finding.shown == "Eggs"
}

test "a suggested clause fixes a miss that has a dash in it" {
  recording = recorded("0 in seven — oaks today", "in Sevenoaks today")
  suggested = suggestion(recording)
  expect Trial(suggested, [], [recording], 900).total == Tally { fixed: 1 }
}

test "a suggested clause leaves just the apostrophes that the copy has" {
  (heard_start, copy_start) = each(("", ""), ("’", ""), ("“'", "“"), ("‘", "‘"), ("'(", "'("))
  (heard_end, copy_end) = each(("", ""), ("'", ""), ("’,", ","), ("'", "'"), (".’", ".’"))
  corrected = "in {copy_start}Sevenoaks{copy_end} today"
  recording = recorded("0 in {heard_start}seven oaks{heard_end} today", corrected)
  suggested = suggestion(recording)
  expect Review(recording, [suggested], 900).captions.shown.map(it => it.text).join(" ")
    == corrected
}

test "a suggested clause names an abbreviation's stop just where the copy has none" {
  (heard, corrected, typed) = each(
    ("ask (Dr.) Jones", "ask (Doctor) Jones", "dr."),
    ("the U.S. said", "the US said", "u.s."),
    ("ask Mr. Jones", "ask Dr. Jones", "mr"),
    ("on High St.", "on High Street.", "st"),
  )

  recording = recorded("0 {heard}", corrected)
  suggested = suggestion(recording)
  expect suggested.heard == typed
  expect Review(recording, [suggested], 900).captions.shown.map(it => it.text).join(" ")
    == corrected
}

test "a suggested clause doesn't name a stop that ends a sentence" {
  recording = recorded("0 ask Prof. Jones", "ask Professor Jones")
  expect suggested_clause(first_mistake(recording, []), recording)?.heard == "prof"
}
