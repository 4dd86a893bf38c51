// A strip that scrolls past the playhead. A thread drops straight down if its word wasn't held, and
// leans further the longer it was. A dashed line follows each sentence's last word.
import ../player
import ../rules/project
import ../rules/threads { Bundle }
import ../workbench

const heard_y = 48
const shown_y = 92
const row_height = 14
const end_mark_gap = 12

// The strip never shows more than this many seconds on either side of the playhead.
const reach = 5

// A transcript may be timed by the time of day, and SVG draws badly that far from its origin.
fn x_of(time: Int) -> Int { threads.x_of(time - player.start) }

pub view Timeline() {
  live bundles = threads.bundles(workbench.report)
  live second = player.now / 1000
  live first = @bundles.partition_point(it => it.shown.at < (@second - reach) * 1000)
  live last =
    @bundles.partition_point(it => it.shown.at < (@second + reach) * 1000 + project.max_limit)

  <div class="timeline">
    <div class="lanes" aria-hidden="true"><span>"Heard"</span><span>"Shown"</span></div>
    <svg
      height="140"
      role="img"
      aria-label="When each word is heard and shown, and where each sentence ends"
    >
      <line class="rail" x2="100%" y1={heard_y} y2={heard_y}/>
      <line class="rail" x2="100%" y1={shown_y} y2={shown_y}/>
      <line class="playhead" x1="50%" x2="50%" y2="100%"/>
      <svg x="50%" overflow="visible">
        <g transform="translate({-x_of(player.now)} 0)">
          for bundle in @bundles[@first..@last] { <Threads bundle={bundle}/> }
        </g>
      </svg>
    </svg>
  </div>
}

view Threads(bundle: Bundle) {
  shown = bundle.shown
  end = x_of(shown.at)
  middle = (heard_y + shown_y) / 2

  <g class="bundle tone-{bundle.verdict.name}">
    for i, word in bundle.heard key i {
      start = x_of(word.at)
      <g class="heard" class.future={word.at > player.now} class.delayed={word.at < shown.at}>
        <path d="M{start} {heard_y} C{start} {middle} {end} {middle} {end} {shown_y}"/>
        <circle cx={start} cy={heard_y} r="3"/>
        <text x={start - 3} y={heard_y - 9 - word.row * row_height}>{word.text}</text>
      </g>
    }
    if bundle.ends_sentence and bundle.heard.last() is some(last) {
      x = x_of(last.at) + end_mark_gap
      <line
        class="sentence-end"
        class.future={last.at > player.now}
        x1={x}
        x2={x}
        y1={heard_y - 5}
        y2={shown_y + 5}
      >
        <title>"A sentence ends"</title>
      </line>
    }
    <g class="shown" class.future={shown.at > player.now}>
      <circle cx={end} cy={shown_y} r="3"/>
      <text x={end - 3} y={shown_y + 17 + shown.row * row_height}>{shown.text}</text>
    </g>
  </g>
}
