// The questions that are asked before work is lost, where its author's Undo couldn't bring it back.
import router
import widgets/dialog

// While this is drawn, the browser asks before the page is closed or reloaded.
pub view AskBeforeLeaving() {
  task ask { await router.ask_before_leaving("Leave without saving?") }
}

pub fn may_discard() -> Bool {
  await dialog.confirm(
    "Discard your changes?",
    accept: "Discard",
    decline: "Keep editing",
    is_destructive: true,
  )
}

// An editor writes its whole record, so it asks this if the record has changed since it opened.
pub fn may_overwrite(title: Str, verb: Str) -> Bool {
  await dialog.confirm(
    "Another tab has saved “{title}” since you began.",
    detail: "If you go on, what it saved will be lost.",
    accept: "{verb} anyway",
    decline: "Keep editing",
    is_destructive: true,
  )
}
