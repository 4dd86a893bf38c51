// The controls that play a program.
import icons { Icon }
import ../player { Speed }
import ../rules/transcript { clock }
import ./icon_button { IconButton }

pub view Transport() {
  <div class="transport">
    <IconButton icon={icons.step_back} label="Previous word" on.click={player.step_back()}/>
    <button class="primary play" on.click={player.toggle()}>
      if player.is_playing {
        <Icon name={icons.pause}/>"Pause"
      } else {
        <Icon name={icons.play}/>"Play"
      }
    </button>
    <IconButton icon={icons.step_forward} label="Next word" on.click={player.step_forward()}/>
    <input
      type="range"
      aria-label="Position"
      aria-valuetext={clock(player.now)}
      min={player.start}
      max={player.end}
      value={player.now}
      on.input={player.seek(value)}
      on.keydown.left.prevent={player.step_back()}
      on.keydown.right.prevent={player.step_forward()}
    />
    <span class="clock">{clock(player.now)}</span>
    <select aria-label="Speed" value={player.speed} on.change={player.set_speed(value)}>
      for speed in Speed.all { <option value={speed.name}>{speed.label}</option> }
    </select>
  </div>
}
