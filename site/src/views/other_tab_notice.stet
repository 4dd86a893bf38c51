// Asks whose work to keep, when another tab has saved and this one has changes that aren't.
import widgets/dialog
import ../workbench
import ./notice { Notice }
import ./unsaved

pub view OtherTabNotice() {
  if not workbench.saved.is_at_odds { return }

  <Notice
    class="at-odds"
    headline="Another tab has saved work that isn’t shown here."
    detail="This tab’s changes won’t be saved until you choose which to keep."
  >
    <button class="small" on.click={keep_theirs()}>"Keep the other tab’s"</button>
    <button class="small" on.click={keep_ours()}>"Keep this tab’s"</button>
  </Notice>
}

action keep_theirs() {
  skip if running

  if await unsaved.may_discard() { workbench.saved.keep_theirs() }
}

action keep_ours() {
  skip if running

  if await dialog.confirm(
    "Save over the other tab’s work?",
    detail: "If you go on, what it saved will be lost.",
    accept: "Save anyway",
    is_destructive: true,
  ) {
    workbench.saved.keep_ours()
  }
}
