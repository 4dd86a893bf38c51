// The hold limit's slider, under a chart of what each limit would do to the open program.
import ../rules/project { Limit, limit_step, max_limit }
import ../rules/review { Tally }
import ../rules/words { Millis }
import ../workbench
import ./units { seconds }

const limits: List<Millis> = List.filled_by(max_limit / limit_step + 1, i => i * limit_step)

pub view HoldLimit() {
  live tallies = review.tallies(workbench.recording, workbench.clauses, limits)
  live has_effect = @tallies.any(it => it.fixed + it.broken > 0)

  <section class="panel">
    <header>
      <h2>"Hold limit"</h2>
      <strong class="limit">{seconds(workbench.limit, decimals: 1)}</strong>
    </header>
    <p class="muted">"The longest that a word may wait, in any program."</p>
    if @has_effect { <Chart tallies={@tallies}/> }
    <input
      type="range"
      aria-label="Hold limit"
      aria-valuetext={seconds(workbench.limit, decimals: 1)}
      min="0"
      max={max_limit}
      step={limit_step}
      value={workbench.limit}
      on.input={workbench.set_limit(value)}
    />
    <div class="axis" aria-hidden="true">
      for second in 0..=max_limit / 1000 { <span>"{second} s"</span> }
    </div>
    if @has_effect { <Advice tallies={@tallies}/> }
  </section>
}

// Fixes stand above the line, and new mistakes hang below it, on the same scale.
view Chart(tallies: [Tally]) {
  top = tallies.map(it => it.fixed).max() else 0
  bottom = tallies.map(it => it.broken).max() else 0

  <p class="legend">
    <span class="verdict tone-fixed">"Fixes"</span>
    <span class="verdict tone-broken">"New mistakes"</span>
    <span class="muted">"at each limit"</span>
  </p>
  <svg
    class="sweep"
    viewBox="0 {-top} {tallies.size} {top + bottom}"
    preserveAspectRatio="none"
    role="img"
    aria-label="Fixes and new mistakes at each limit"
  >
    for i, tally in tallies key i {
      <g
        role="presentation"
        class.current={limits[i] == workbench.limit}
        transform="translate({i} 0)"
        data-tip={summary(limits[i], tally)}
        on.click={workbench.set_limit(limits[i])}
      >
        <rect class="column" y={-top} width="1" height={top + bottom}/>
        <rect class="tone-fixed" x="0.1" y={-tally.fixed} width="0.8" height={tally.fixed}/>
        <rect class="tone-broken" x="0.1" width="0.8" height={tally.broken}/>
      </g>
    }
  </svg>
}

fn summary(limit: Limit, tally: Tally) -> Text {
  "{seconds(limit, decimals: 1)}: {tally.summary()}"
}

// The best limit has the most fixes less new mistakes, and is the shortest of any that tie.
view Advice(tallies: [Tally]) {
  best = limits.min_by(limit => {
    tally = tallies[limit / limit_step]
    (tally.broken - tally.fixed, limit)
  }) else return

  <p class="advice">
    if best == workbench.limit {
      <span>"This is the best limit for this program."</span>
    } else {
      <span>"This program does best at {seconds(best, decimals: 1)}."</span>
      <button class="small" on.click={workbench.set_limit(best)}>
        "Use {seconds(best, decimals: 1)}"
      </button>
    }
  </p>
}
