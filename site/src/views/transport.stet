// The controls that replay an attempt, or step through it.
import icons { Icon }
import ../game
import ../replay
import ../rules/wording
import ../workbench

pub view Transport() {
  run = workbench.attempt.get(replay.frame) else return
  height = wording.fixed(workbench.tiles(workbench.level.resting_height(run)), 2)

  <div class="transport">
    <button class="small" on.click={replay.toggle()}>
      if replay.is_running {
        <Icon name={icons.pause}/> "Pause"
      } else {
        <Icon name={icons.play}/>
        if replay.frame == replay.last_frame { "Replay" } else { "Resume" }
      }
    </button>
    <input
      type="range"
      aria-label="Frame"
      min="0"
      max={replay.last_frame}
      value={replay.frame}
      on.input={replay.show_frame(value)}
    />
    <span class="readout">"Frame {replay.frame}, height {height}"</span>
  </div>
}

// In the game, the focus goes back to the jump button, or else Space would flip this switch.
fn set_slow(is_on: Bool) {
  replay.set_slow(is_on)
  if game.is_on { Window.focus("pad") }
}

pub view SlowSwitch() {
  <label class="slow">
    <input type="checkbox" role="switch" checked={replay.is_slow} on.change={set_slow(checked)}/>
    "Slow motion"
  </label>
}
