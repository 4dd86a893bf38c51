// An hour of news, with 106 clauses, which is about the most that someone would work on at once.
import test_tabs { css, wait }
import ../rules/clause { Clause }
import ../rules/project { Program, Project }
import ../rules/sample { kent }
import ./page_helpers { figures, open_project }

fn hour_of_news() -> Project {
  news = kent.programs[0]
  var timed = ""
  for round in 0..100 {
    for word in news.recording(kent.abbreviations).heard {
      at = round * 37_000 + word.at
      timed.add("{at / 1000}.{(at % 1000).zero_pad(3)} {word.text}\n")
    }
  }

  idle = List.filled_by(100, i => Clause {
    id: 10 + i,
    heard: "village{i} green",
    replacement: "Village{i}",
  })

  program = Program { ..news, transcript: timed, corrected: "{news.corrected}\n".repeat(100) }
  Project { ..kent, programs: [program], clauses: kent.clauses + idle }
}

test "the news a hundred times over has a hundred times the findings" with test_tabs {
  set_time_limit(3m)
  tab = open_project(hour_of_news())
  expect figures(tab) == ["600", "100", "89.2%", "0.90 s", "1,800 of 9,100"]
  tab.click("Use 1.2 s")
  tab.click("Edit clause for 0:07.6")
  expect tab.is_visible("And 360 more.")
  tab.type("Never after", "down")
  tab.click("Save")
  expect figures(tab)[..2] == ["700", "0"]
  tab.click("Play")
  wait(2s)
  expect tab.texts(css(".held mark")) == ["seven", "oaks,"]
}
