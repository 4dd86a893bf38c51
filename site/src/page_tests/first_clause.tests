// The example in README.md, step by step.
import test_tabs { css, open_tab }
import ./page_helpers { figures, scores }

test "a newcomer adds a transcript, writes a clause and gives it an exception" with test_tabs {
  set_time_limit(3m)
  tab = open_tab("/")
  for step in ["Project", "Start an empty project", "Add a transcript"] { tab.click(step) }

  tab.type(
    "Timed transcript",
    "0 Trains to seven oaks are late.\n3 The wind felled seven oaks today.",
  )
  tab.type("Corrected copy", "Trains to Sevenoaks are late. The wind felled seven oaks today.")
  tab.click("Save")
  expect scores(tab) == ["0", "1 left to fix", "81.8%"]

  tab.click("Write clause for 0:00.7")
  expect tab.value("When it hears") == "seven oaks" and tab.value("Show instead") == "Sevenoaks"
  expect tab.texts(css(".trial dd")) == ["2", "0 → 1", "0 → 1"]
  expect tab.texts(css(".trial button")) == ["Never after “felled”", "Never before “today”"]

  tab.click("Never after “felled”")
  tab.click("Save")
  expect figures(tab) == ["1", "0", "100%", "0.35 s", "1 of 12"]
}
