// A strip for each kind of jump, with a cell for every takeoff frame in the color of its outcome.
import ../game
import ../rules/commentary
import ../rules/course { Outcome }
import ../rules/verdict
import ../rules/wording
import ../workbench { Jump }

// With more frames than this, the lines between the cells would hide their colors.
const most_ruled_cells = 160

// In the game, the mark runs along with the hero until the player presses.
live marked_frame = if game.is_on {
  game.turn.pressed_on else game.turn.run.frame
} else {
  workbench.takeoff
}

fn choose_jump(kind: Jump) {
  game.leave()
  workbench.choose_jump(kind)
}

fn choose_takeoff(kind: Jump, frame: Int) {
  game.leave()
  workbench.choose_takeoff(kind, frame)
}

pub view Timeline() {
  live seen = Outcome.all.filter(it => Jump.all.any(kind => workbench.outcomes(kind).has(it)))

  <div class="timeline" style.--cells={workbench.last_takeoff + 1}>
    for kind in Jump.all { <Strip kind={kind}/> }
    <div class="key">
      <span>"Takeoff frames 0 to {workbench.last_takeoff}. Pick one to see it."</span>
      <ul>
        for outcome in @seen {
          <li class={outcome.name}>{commentary.outcome_label(outcome)}</li>
        }
      </ul>
    </div>
    <small class="trust">
      "The count is for this run-up. A real game can gain or lose a few frames at the window's ends."
    </small>
  </div>
}

view Strip(kind: Jump) {
  live outcomes = workbench.outcomes(kind)
  live is_shown = workbench.jump == kind
  live outcome = @outcomes.get(workbench.takeoff) else Outcome.fell

  <div class="strip {kind.name}" class.shown={@is_shown}>
    <button class="small" aria-pressed={@is_shown} on.click={choose_jump(kind)}>
      {kind.label}
    </button>
    <div class="cells" class.ruled={@outcomes.size <= most_ruled_cells}>
      for stretch in verdict.stretches(@outcomes) key stretch.first {
        <span class={stretch.outcome.name} style.flex-grow={stretch.size()}></span>
      }
      if @is_shown and @marked_frame <= workbench.last_takeoff {
        <i class="cursor" style.--frame={@marked_frame}></i>
      }
      <input
        type="range"
        aria-label="{kind.label} takeoff frame"
        aria-valuetext="Frame {workbench.takeoff}: {commentary.outcome_label(@outcome)}"
        min="0"
        max={workbench.last_takeoff}
        value={workbench.takeoff}
        on.pointerdown={choose_takeoff(kind, workbench.takeoff)}
        on.input={choose_takeoff(kind, value)}
      />
    </div>
    <WindowSize kind={kind}/>
  </div>
}

view WindowSize(kind: Jump) {
  size = workbench.window(kind).size

  <p class="size" class.open={size > 0}>
    <b>{wording.frames(size)}</b>
    if size > 0 {
      <small>
        "{wording.milliseconds(workbench.physics, size)}, {verdict.difficulty(size, workbench.design.frame_rate)}"
      </small>
    }
  </p>
}
