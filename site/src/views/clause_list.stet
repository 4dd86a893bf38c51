// The clauses in order, each with its conditions and what it does to the open program.
import icons { Icon }
import extra/sortable { Sortable }
import ../rules/clause { Clause, Condition }
import ../workbench
import ./clause_editor
import ./icon_button { IconButton }

pub view ClauseList() {
  <section class="panel clauses">
    <header>
      <h2>"Clauses"</h2>
      <button class="small" on.click={clause_editor.open(Clause {})}>
        <Icon name={icons.plus}/>"New clause"
      </button>
    </header>
    if workbench.clauses.is_empty() {
      <p class="empty">"There are no clauses yet, so every word is shown as it’s heard."</p>
    } else {
      <Sortable
        items={workbench.clauses}
        id={it => it.id}
        name={it => it.title()}
        label="Clauses"
        by_handle_only={true}
        on.move={workbench.move_clause(value)}
      >
        view row(written) { <ClauseRow written={written}/> }
      </Sortable>
      <p class="footnote">
        "The clause that replaces the most words wins. In a tie, the higher one does."
      </p>
    }
  </section>
}

view ClauseRow(written: Clause) {
  <div class="clause" class.idle={not (written.is_on and written.is_for(workbench.program.name))}>
    <div class="summary">
      <strong>{written.title()}</strong>
      if written.takes_comma { <small>"Take " <b>"the comma before it"</b></small> }
      if not written.programs.is_empty() {
        <small>"Only in " <b>{written.programs.join(", ")}</b></small>
      }
      if written.only_at_start { <small>"Only at " <b>"a sentence’s start"</b></small> }
      for condition in Condition.all {
        phrases = written.phrases(condition)
        if not phrases.is_empty() {
          <small>"{condition.label} " <b>{phrases.join(", ")}</b></small>
        }
      }
      <small class="effect"><Effect written={written}/></small>
    </div>
    <IconButton
      icon={icons.pencil}
      label="Edit {written.title()}"
      on.click={clause_editor.open(written)}
    />
    <input
      type="checkbox"
      role="switch"
      aria-label="Use {written.title()}"
      checked={written.is_on}
      disabled={written.problem() is not none}
      on.change={workbench.save_clause(Clause { ..written, is_on: checked })}
    />
  </div>
}

view Effect(written: Clause) {
  live uses = workbench.report.uses_of(written.id)
  live tally = workbench.report.tally_of(written.id)

  if not written.is_on {
    <span>"Switched off"</span>
    if written.problem() is some(problem) {
      <span>"Edit it to switch it on. {problem}"</span>
    }
  } else if not written.is_for(workbench.program.name) {
    <span>"Not for this program"</span>
  } else {
    <span>{@uses.with_noun("match", "matches")}</span>
    if @tally.fixed > 0 {
      <span class="verdict tone-fixed">{@tally.fixed.with_noun("fix", "fixes")}</span>
    }
    if @tally.broken > 0 {
      <span class="verdict tone-broken">
        {@tally.broken.with_noun("new mistake", "new mistakes")}
      </span>
    }
    if @tally.left > 0 {
      <span class="verdict tone-misfixed">"{@tally.left} still wrong"</span>
    }
  }
}
