// What a clause that's being written would do to every program.
import ../rules/clause { Clause, Condition }
import ../rules/transcript { clock }
import ../rules/trial { Sighting, Trial }
import ../workbench
import ./excerpt { Excerpt }

const most_listed = 40

pub view TrialPanel(draft: Clause, on.exception: (Condition, Text)) {
  live tried = Trial(draft, workbench.clauses, workbench.recordings, workbench.limit)
  live current = trial.total(workbench.reviews)

  <section class="trial" aria-label="Trial" tabindex="0">
    <h3>"In all programs, if you save this"</h3>
    <dl>
      <div class="tone-right"><dt>"Its matches"</dt><dd>{@tried.uses}</dd></div>
      <div class="tone-fixed">
        <dt>"All fixes"</dt><dd>{change(@current.fixed, @tried.total.fixed)}</dd>
      </div>
      <div class="tone-broken">
        <dt>"All new mistakes"</dt><dd>{change(@current.broken, @tried.total.broken)}</dd>
      </div>
    </dl>
    <ul>
      for it in @tried.sightings[..min(@tried.sightings.size, most_listed)]
          key (it.program, it.finding.id) {
        <Place sighting={it} on.exception={on.exception(value)}/>
      }
    </ul>
    if @tried.sightings.size > most_listed {
      <p class="muted">"And {@tried.sightings.size - most_listed} more."</p>
    }
  </section>
}

fn change(before: Int, after: Int) -> Text {
  if before == after { "{after}" } else { "{before} → {after}" }
}

view Place(sighting: Sighting, on.exception: (Condition, Text)) {
  finding = sighting.finding
  recording = workbench.recordings.get(sighting.program) else return

  <li>
    <div class="heading">
      <span class="verdict tone-{finding.verdict.name}">{finding.verdict.label}</span>
      <span class="muted">"{recording.name}, {clock(finding.at)}"</span>
    </div>
    <Excerpt finding={finding} recording={recording}/>
    if finding.late_clause_id is not none {
      <small class="caveat">"The hold limit ran out here."</small>
    }
    if finding.verdict == :broken {
      <div class="row">
        for (condition, word) in trial.exceptions(finding, recording) key condition {
          <button type="button" class="small" on.click={on.exception((condition, word))}>
            "{condition.label} “{word}”"
          </button>
        }
      </div>
    }
  </li>
}
