// What the page does when the project that's stored can't be read.
import test_tabs { BrowserTab, css, open_tab }
import ./page_helpers { stored_text }

with test_tabs

const notice = "The saved project couldn’t be read."

// Returns the text that's left in storage.
fn cut_short(tab: BrowserTab) -> Text {
  whole = stored_text(tab) else panic("something was saved")
  cut = whole[..whole.size - 5]
  tab.store(:local, "project", cut, is_heard: false)
  cut
}

test "a damaged project is offered as a file, through changes and reloads, until that's dismissed" {
  tab = open_tab("/")
  expect not tab.is_visible(notice)
  for step in ["Write clause for 0:11.0", "Save"] { tab.click(step) }

  cut = cut_short(tab)
  tab.reload()
  expect tab.count(css(".clause")) == 6 and tab.is_visible(notice)

  tab.click("Use deal → Deal")
  tab.reload()
  tab.click("Download its text")
  expect tab.downloads().map(it => it.text()) == [cut] and tab.is_visible(notice)

  tab.click("Dismiss")
  tab.reload()
  expect not tab.is_visible(notice) and not tab.is_checked("Use deal → Deal")
}

fn offered(tab: BrowserTab) -> List<Text> {
  before = tab.downloads().size
  for n in 1..=tab.count(css(".damaged")) {
    tab.click(css(".damaged:nth-of-type({n}) button", text: "Download its text"))
  }

  tab.downloads()[before..].map(it => it.text()).sorted()
}

type Step = damage | change | reload | dismiss

// Both tabs are open throughout, and the first takes the steps.
test "whatever follows, every tab offers each damaged text until it's dismissed, and no other" {
  set_time_limit(3m)
  steps = each(
    [Step.reload, :change, :reload, :damage],
    [Step.damage, :dismiss, :reload, :damage],
    [Step.damage, :change, :damage, :reload],
    [Step.damage, :change, :dismiss, :reload],
  )

  (tab, other) = (open_tab("/"), open_tab("/"))
  var due = List<Text>()
  for i, step in steps[..] + [Step.change, :dismiss, :reload] {
    match step {
      :damage => {
        due.push("\{\"programs\": {i} ’\r\n")
        tab.store(:local, "project", due.last())
      }
      :change => tab.click("Use deal → Deal")
      :reload => tab.reload()
      :dismiss => if not due.is_empty() {
        tab.click(css(".damaged:first-of-type button", text: "Dismiss"))
        _ = due.remove(0)
      }
    }

    expect offered(tab) == due and offered(other) == due
  }
}

test "any text that isn't a project is offered exactly, and again if it comes back" {
  set_time_limit(3m)
  text = each("", "null", "\u{feff} [1]\n", `{"programs":[],"clauses":[],"limit":900}`)
  tab = open_tab("/")
  for _ in 0..2 {
    tab.store(:local, "project", text, is_heard: false)
    tab.reload()
    expect offered(tab) == [text]
    tab.click("Dismiss")
    expect not tab.is_visible(notice)
  }
}

test "a change that there was no room to save beside a damaged project outlasts its dismissal" {
  tab = open_tab("/")
  tab.store(:local, "project", "damaged")
  tab.set_storage_full(true)
  tab.click("Use deal → Deal")
  expect offered(tab) == ["damaged"]

  tab.set_storage_full(false)
  tab.click(css(".damaged button", text: "Dismiss"))
  tab.reload()
  expect not tab.is_visible(notice) and not tab.is_checked("Use deal → Deal")
}
