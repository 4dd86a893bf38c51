// What the page does when the project that's stored can't be read.
import test_tabs { BrowserTab, css, open_tab }

with test_tabs

const notice = "The saved project couldn’t be read."

// Returns the text that's left in storage.
fn cut_short(tab: BrowserTab) -> Text {
  whole = tab.stored(:local, "project") else panic("something was saved")
  cut = whole[..whole.size - 5]
  tab.store(:local, "project", cut, is_heard: false)
  cut
}

test "a damaged project is offered as a file, through changes and reloads, until that's dismissed" {
  tab = open_tab("/")
  expect not tab.is_visible(notice)
  for step in ["Write clause for 0:11.0", "Save"] { tab.click(step) }

  cut = cut_short(tab)
  tab.reload()
  expect tab.count(css(".clause")) == 6 and tab.is_visible(notice)

  tab.click("Use deal → Deal")
  tab.reload()
  tab.click("Download its text")
  expect tab.downloads().map(it => it.text()) == [cut] and tab.is_visible(notice)

  tab.click("Dismiss")
  tab.reload()
  expect not tab.is_visible(notice) and not tab.is_checked("Use deal → Deal")
}
