// The questions that are asked before work is lost, where its author's Undo couldn't bring it back.
import router
import widgets/dialog

// Guards the work on both sides of an editor, which opened a record as `original`. `stored` is that
// record in the project now, and is none if there's no such record.
pub helper guard<T: Equal + Copy + Owned>(
  original: T,
  stored: T?,
  title_of: fn(T) -> Text,
  is_changed: Bool,
  on.close,
) {
  task guard_leaving {
    run while is_changed

    await ask_before_leaving()
  }

  pub action escape() {
    skip if running

    if not is_changed or await may_discard() { await on.close() }
  }

  // An editor writes its whole record, so it asks this before Save or Delete, which is the `verb`.
  pub fn may_overwrite(verb: Str) -> Bool {
    newer = stored else return true
    newer == original
      or await dialog.confirm(
        "Another tab has saved “{title_of(newer)}” since you began.",
        detail: "If you go on, what it saved will be lost.",
        accept: "{verb} anyway",
        decline: "Keep editing",
        is_destructive: true,
      )
  }
}

// While this is drawn, the browser asks before the page is closed or reloaded.
pub view AskBeforeLeaving() {
  task ask { await ask_before_leaving() }
}

fn ask_before_leaving() { await router.ask_before_leaving("Leave without saving?") }

pub fn may_discard() -> Bool {
  await dialog.confirm(
    "Discard your changes?",
    accept: "Discard",
    decline: "Keep editing",
    is_destructive: true,
  )
}
