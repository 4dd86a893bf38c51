// The dialog that lists the words whose stops don't end a sentence. Nothing changes until it's
// saved.
import widgets/dialog
import ../rules/project
import ../workbench
import ./list_field { ListField }
import ./unsaved

var opened: List<Text>? = none

pub fn open() { @opened = workbench.abbreviations }

pub view AbbreviationsEditor() {
  if @opened is some(original) { <Editor original={original}/> }
}

view Editor(original: List<Text>) {
  var draft = original
  var has_unentered_text = false

  live problem = project.abbreviations_problem(@draft)
  live guard = unsaved.guard(
    original,
    stored: workbench.abbreviations,
    title_of: _ => "Abbreviations",
    is_changed: @has_unentered_text or @draft != original,
    on.close: @opened = none,
  )

  action save() {
    skip if running

    if @problem is not none or not await @guard.may_overwrite("Save") { return }
    workbench.save_abbreviations(@draft)
    @opened = none
  }

  <dialog.AlertDialog aria-labelledby="abbreviations-title" on.close={@guard.escape()}>
    <form on.submit={save()}>
      <h2 id="abbreviations-title">"Abbreviations"</h2>
      <div class="field">
        <label for="abbreviations">"A stop doesn’t end a sentence after"</label>
        <ListField
          id="abbreviations"
          autofocus
          entries={@draft}
          on.change={@draft = value.map(it => it.value)}
          on.unentered={@has_unentered_text = value}
          on.escape={@guard.escape()}
        />
        <small class="muted">
          "End each word with a comma or Enter. Capitals don’t matter, and initials such as J., U.S. "
          "and a.m. needn’t be listed."
        </small>
      </div>
      <p class="problem" role="status">{@problem else ""}</p>
      <footer>
        <button type="button" on.click={@opened = none}>"Cancel"</button>
        <button class="primary" disabled={@problem is not none}>"Save"</button>
      </footer>
    </form>
  </dialog.AlertDialog>
}
