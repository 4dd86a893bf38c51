// The picture that a viewer sees, and under it the words that are being held back.
import ../player
import ../rules/playback { ScreenWord }
import ../workbench
import ./scenery { Scenery }
import ./units { seconds }

pub view Monitor() {
  live layout = playback.lay_out(workbench.report)
  live lines = @layout.lines_at(player.now)

  <div class="picture">
    <Scenery/>
    <p class="channel" class.on-air={player.is_playing}>{workbench.program.name}</p>
    <div class="captions" role="group" aria-label="Captions">
      for line in @lines key line[0].id { <CaptionLine line={line}/> }
    </div>
  </div>
}

view CaptionLine(line: [ScreenWord]) {
  <p>
    for i, word in line {
      if i > 0 and not word.is_gained { " " }
      <span class="tone-{word.verdict.name}" class.replacement={word.is_replacement}>
        {word.text}
      </span>
    }
  </p>
}

pub view HoldBar() {
  live hold = playback.hold_at(workbench.report.captions, player.now)

  <div class="hold">
    if @hold is some(hold) {
      <div class="fuse" style.width="{100.0 * F64(hold.waited) / F64(workbench.limit)}%"></div>
      <strong>"Holding"</strong>
      <span class="held">
        for i, word in hold.words key i { <mark>{word}</mark> }
      </span>
      if workbench.clause_with(hold.clause_id) is some(awaited) {
        <span class="reason">"in case of {awaited.title()}"</span>
      }
      <span class="waited">"{seconds(hold.waited)} of {seconds(workbench.limit)}"</span>
    } else {
      <span class="reason">"Nothing is held"</span>
    }
  </div>
}
