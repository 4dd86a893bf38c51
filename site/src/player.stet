// The clock that plays the open program.
import ./rules/playback
import ./rules/sample
import ./rules/words { Millis }
import ./workbench

pub table Speed | label: Str | rate: F64 {
  quarter       | "¼×"       | 0.25
  half          | "½×"       | 0.5
  normal        | "1×"       | 1.0
  double        | "2×"       | 2.0
}

const run_up = 1000

// A hidden tab gets no frames, so a longer gap between two doesn't count as time played.
const longest_frame = 250.0

pub var is_playing = false
pub var speed = Speed.normal
var position = if workbench.is_sample { F64(sample.opening_time) } else { 0.0 }

pub live start = playback.span(workbench.recording.heard).0
pub live end = playback.span(workbench.recording.heard).1
pub live now: Millis = @position.to_int_clamped(@start, @end)

pub fn seek(time: Int) { @position = F64(time) }

pub fn set_speed(speed: Speed) { @speed = speed }

pub fn toggle() {
  if not @is_playing and @now == @end { seek(@start) }
  @is_playing = not @is_playing
}

// Starts a little early, so that the words leading up to this time are seen too.
pub fn replay_from(time: Millis) {
  seek(time - run_up)
  @is_playing = true
}

pub fn rewind() { pause_at(0) }

pub fn step_forward() {
  pause_at(workbench.recording.heard.first_where(word => word.at > @now)?.at else @end)
}

pub fn step_back() {
  pause_at(workbench.recording.heard.last_where(word => word.at < @now)?.at else @start)
}

fn pause_at(time: Millis) {
  @is_playing = false
  seek(time)
}

task play {
  run while @is_playing

  var last_frame = await Window.next_frame()
  while @now < @end {
    frame = await Window.next_frame()
    @position = max(@position, F64(@start)) + min(frame - last_frame, longest_frame) * @speed.rate
    last_frame = frame
  }

  @is_playing = false
}
