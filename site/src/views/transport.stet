// The controls that play a program.
import icons { Icon }
import ../player { Speed }
import ../rules/transcript { clock }

pub view Transport() {
  <div class="transport">
    <button
      class="ghost icon"
      aria-label="Previous word"
      data-tip="Previous word"
      on.click={player.step_back()}
    >
      <Icon name={icons.step_back}/>
    </button>
    <button class="primary play" on.click={player.toggle()}>
      if player.is_playing {
        <Icon name={icons.pause}/>"Pause"
      } else {
        <Icon name={icons.play}/>"Play"
      }
    </button>
    <button
      class="ghost icon"
      aria-label="Next word"
      data-tip="Next word"
      on.click={player.step_forward()}
    >
      <Icon name={icons.step_forward}/>
    </button>
    <input
      type="range"
      aria-label="Position"
      aria-valuetext={clock(player.now)}
      min={player.start}
      max={player.end}
      value={player.now}
      on.input={player.seek(value)}
    />
    <span class="clock">{clock(player.now)}</span>
    <select aria-label="Speed" value={player.speed} on.change={player.set_speed(value)}>
      for speed in Speed.all { <option value={speed.name}>{speed.label}</option> }
    </select>
  </div>
}
