// Keeps the project in the browser, and never saves over work from another tab that this one hasn't
// shown.
import storage
import ./rules/project { Project }
import ./rules/sample

pub const project_key = "project"

// What's in storage now. The slot can't say, since it misses other tabs' saves while its own has
// failed, or the tab is frozen.
pub fn stored_text() -> Text? { Storage.get(:local, project_key) }

// A tab is in step for as long as it can save without erasing anyone's work, and `seen` is the last
// stored text whose work it has shown. Once it's at odds with another, it saves nothing, and holds
// its `own` project until someone chooses which to keep.
type Standing = in_step(seen: Text?) | at_odds(own: Project)

// `on.outside_change` runs when another tab's project has taken the place of this one's.
pub helper saved_project(on.outside_change) {
  live slot = storage.slot(
    project_key,
    sample.kent,
    from_text: Project.decode,
    on.outside_change: if not @is_at_odds { follow_other_tab() },
  )

  var standing = Standing.in_step(stored_text())
  live other_tabs = storage.watch(project_key, on.outside_change: hear_other_tab())

  pub live value = if @standing is :at_odds(own) { own } else { @slot.value }
  pub live is_at_odds = @standing is :at_odds(_)

  // Whether closing this tab would lose nothing.
  pub live is_safe = not @is_at_odds and not @slot.has_failed

  // Every change comes through here.
  pub fn set(work: Project) {
    if may_save() { write(work) } else { @standing = :at_odds(work) }
  }

  pub fn keep_ours() { write(copy @value) }

  pub fn keep_theirs() {
    // Only a save makes the slot let go of a value that it failed to save.
    write(Project.decode(stored_text() else "") else copy @value)
    follow_other_tab()
  }

  // Whether a save would erase only work that this tab has shown. A damaged text doesn't count,
  // since a save keeps it.
  fn may_save() -> Bool {
    :in_step(seen) = @standing else return false
    text = stored_text() else return true
    text == seen or Project.decode(text) is not some(theirs) or theirs == @value
  }

  fn write(work: Project) {
    @slot.set(work)
    catch_up()
  }

  fn catch_up() { @standing = :in_step(stored_text()) }

  fn follow_other_tab() {
    catch_up()
    on.outside_change()
  }

  // The slot hears other tabs by itself, unless its own save has failed.
  fn hear_other_tab() {
    if not @slot.has_failed { return }
    if may_save() { catch_up() } else { @standing = :at_odds(@value) }
  }
}
