// The open program's figures.
import ../workbench
import ./units { seconds }

pub view Scores() {
  live tally = workbench.report.tally
  live delay = workbench.report.delay
  live accuracy = workbench.report.accuracy(workbench.recording)
  live word_count = workbench.recording.heard.size

  <dl class="panel scores">
    if @accuracy is some((before, after)) {
      <Score
        class="tone-fixed"
        label="Fixes"
        figure="{@tally.fixed}"
        note="{@tally.left} left to fix"
      />
      <Score
        class={if @tally.broken > 0 { "tone-broken" } else { "tone-right" }}
        label="New mistakes"
        figure="{@tally.broken}"
        note="made by the clauses"
      />
      <Score
        class="tone-right"
        label="Word accuracy"
        figure={percent(after)}
        note="{percent(before)} as heard"
      />
    }
    <Score
      class="tone-held"
      label="Longest delay"
      figure={seconds(@delay.longest)}
      note="limit {seconds(workbench.limit)}"
    />
    <Score
      class="tone-held"
      label="Words delayed"
      figure="{@delay.held.with_commas()} of {@word_count.with_commas()}"
      note="by {seconds(@delay.total / max(@delay.held, 1))} on average"
    />
  </dl>
}

view Score(label: Str, figure: Str, note: Str, ...div) {
  <div ...>
    <dt>{label}</dt>
    <dd class="figure">{figure}</dd>
    <dd class="note">{note}</dd>
  </div>
}

// Captions with any mistake in them aren't rounded up to 100%.
fn percent(share: F64) -> Text {
  if share == 100.0 { "100%" } else { "{min(share, 99.9).to_fixed(1)}%" }
}

expect percent(99.99) == "99.9%"
