// The dialog in which a clause is written. Nothing changes until it's saved.
import widgets/dialog
import widgets/toasts
import ../rules/clause { Clause, Condition }
import ../rules/words
import ../workbench
import ./list_field { ListField }
import ./programs_field { ProgramsField }
import ./trial_panel { TrialPanel }
import ./unsaved

var opened: Clause? = none

pub fn open(written: Clause) { @opened = written }

pub view ClauseEditor() {
  if @opened is some(original) { <Editor key={original.id} original={original}/> }
}

view Editor(original: Clause) {
  var draft = Clause { ..original, is_on: true }
  var has_unentered_text = false

  live tidied = Clause {
    ..@draft,
    heard: words.tidy(@draft.heard),
    replacement: words.tidy(@draft.replacement),
  }

  live title = if original.id == clause.unsaved { "New clause" } else { "Edit clause" }
  live guard = unsaved.guard(
    original,
    stored: workbench.clause_with(original.id),
    title_of: it => it.title(),
    is_changed: @has_unentered_text or @draft != Clause { ..original, is_on: true },
    on.close: @opened = none,
  )

  fn add_exception(condition: Condition, word: Str) {
    if not @draft.phrases(condition).has(word) { @draft.phrases(condition).push(word) }
  }

  action save() {
    skip if running

    if @tidied.problem() is not none or not await @guard.may_overwrite("Save") { return }
    workbench.save_clause(@tidied)
    @opened = none
  }

  action delete() {
    skip if running

    if not await @guard.may_overwrite("Delete") { return }
    workbench.remove_clause(original.id)
    toasts.show("The clause was deleted. Undo brings it back.")
    @opened = none
  }

  <dialog.AlertDialog class="editor" aria-labelledby="clause-title" on.close={@guard.escape()}>
    <form on.submit={save()}>
      <h2 id="clause-title">{@title}</h2>
      <div class="halves">
        <Fields
          draft={edit @draft}
          on.unentered={@has_unentered_text = value}
          on.escape={@guard.escape()}
        />
        if @tidied.problem() is some(problem) {
          <p class="empty">{problem}</p>
        } else {
          <TrialPanel draft={@tidied} on.exception={add_exception(value.0, value.1)}/>
        }
      </div>
      <footer>
        if original.id != clause.unsaved {
          <button type="button" class="ghost danger" on.click={delete()}>"Delete"</button>
        }
        <button type="button" on.click={@opened = none}>"Cancel"</button>
        <button class="primary" disabled={@tidied.problem() is not none}>
          if original.is_on { "Save" } else { "Save and switch on" }
        </button>
      </footer>
    </form>
  </dialog.AlertDialog>
}

view Fields(edit draft: Clause, on.unentered: Bool, on.escape) {
  <div class="fields">
    <label>
      "When it hears"
      <input autofocus autocomplete="off" autocapitalize="off" value={edit @draft.heard}/>
    </label>
    <label>
      "Show instead"
      <input autocomplete="off" placeholder="nothing" value={edit @draft.replacement}/>
    </label>
    <label class="across">
      <input type="checkbox" checked={edit @draft.takes_comma}/>"Take the comma before it"
    </label>
    <div class="field across">
      <ProgramsField programs={edit @draft.programs} on.unentered={on.unentered(value)}/>
    </div>
    <label class="across">
      <input type="checkbox" checked={edit @draft.only_at_start}/>"Only at a sentence’s start"
    </label>
    for condition in Condition.all {
      <div class="field">
        <label for="condition-{condition.name}">{condition.label}</label>
        <ListField
          id="condition-{condition.name}"
          entries={@draft.phrases(condition)}
          placeholder={if @draft.phrases(condition).is_empty() { condition.hint } else { "" }}
          on.change={@draft.phrases(condition) = value.map(it => it.value)}
          on.unentered={on.unentered(value)}
          on.escape={on.escape()}
        />
      </div>
    }
    <small class="across muted">
      "A condition lists words or phrases as they’re heard, each ended by a comma or Enter. "
      "Matching ignores capitals and punctuation, and stays inside a sentence. "
      "A “before” condition has to wait for what comes next."
    </small>
  </div>
}
