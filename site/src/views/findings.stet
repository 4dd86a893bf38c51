// A table of each place where the open program was fixed, broken or left wrong.
import fields
import icons { Icon }
import extra/data_table { DataTable }
import ../player
import ../rules/review { Finding }
import ../rules/transcript { clock }
import ../rules/trial
import ../rules/words { Millis }
import ../workbench
import ./clause_editor
import ./excerpt { Excerpt, abridged }

// What the table sorts, filters and searches by.
data Row { id: Size, at: Int, result: Text, heard: Text, shown: Text, expected: Text }

Row is fields.Fields

fn row_for(it: Finding) -> Row {
  Row {
    id: it.id,
    at: it.at,
    result: it.verdict.label,
    heard: it.heard,
    shown: it.shown,
    expected: it.expected,
  }
}

pub view Findings() {
  live rows = workbench.report.findings.filter(it => it.verdict != :right).map(row_for)
  live columns = [
    data_table.column("at", "Time", searchable: false),
    data_table.column("result", "Result", filter: true, cell_class: "card-top"),
    data_table.column("shown", "Heard in context", cell_class: "wrap", also_shows: ["heard"]),
    data_table.column("expected", "Should be", cell_class: "wrap"),
    data_table.actions_column("Clause", width: 116),
  ]
  live table = data_table.table(@rows, row => "{row.id}", @columns, default_sort: "at")

  <section class="panel findings">
    <header><h2>"Compared with the corrected copy"</h2></header>
    <DataTable
      table={@table}
      label="Findings"
      empty="The recognizer got every word right, and the clauses broke none."
    >
      view cell(row, field) {
        if workbench.report.findings.get(row.id) is some(finding) {
          <Cell finding={finding} field={field}/>
        }
      }
    </DataTable>
  </section>
}

view Cell(finding: Finding, field: Str) {
  match field {
    "at" => <ReplayButton at={finding.at}/>
    "result" => <span class="verdict tone-{finding.verdict.name}">{finding.verdict.label}</span>
    "shown" => {
      <Excerpt finding={finding} recording={workbench.recording}/>
      if finding.late_clause_id is some(id) and workbench.clause_with(id) is some(late) {
        <small class="caveat">"The hold limit ran out before “{late.heard}” could match."</small>
      }
      if finding.is_miss() and finding.spans_sentences {
        <small class="caveat">"This spans two sentences, so no one clause can fix it."</small>
      }
    }
    "actions" => <ClauseButton finding={finding}/>
    else => if finding.expected.is_empty() { "(nothing)" } else { {abridged(finding.expected)} }
  }
}

view ReplayButton(at: Millis) {
  fn replay() {
    player.replay_from(at)
    Window.scroll_into_view("studio")
  }

  <button class="ghost small" aria-label="Replay {clock(at)}" on.click={replay()}>
    <Icon name={icons.play}/>{clock(at)}
  </button>
}

// Opens the clause that's behind a finding, or else a new one that would fix it.
view ClauseButton(finding: Finding) {
  id = finding.late_clause_id else finding.clause_ids.first()

  if id is some(culprit) and workbench.clause_with(culprit) is some(written) {
    <button
      class="small"
      class.ghost={finding.verdict == :fixed}
      aria-label="Edit clause for {clock(finding.at)}"
      on.click={clause_editor.open(written)}
    >
      "Edit clause"
    </button>
  } else if trial.suggested_clause(finding, workbench.recording) is some(suggested) {
    <button
      class="small"
      aria-label="Write clause for {clock(finding.at)}"
      on.click={clause_editor.open(suggested)}
    >
      "Write clause"
    </button>
  }
}
