// The controls and the commentary for playing the gap.
import icons { Icon }
import ../game
import ../rules/commentary
import ../workbench

pub view PlayButton() {
  <button
    id="play"
    class="primary small"
    on.click={if game.is_on { game.leave() } else { game.start() }}
  >
    <Icon name={icons.gamepad_2}/>
    if game.is_on { "Stop playing" } else { "Try it yourself" }
  </button>
}

// While the game is on, the whole stage is its jump button. The empty on.pointermove makes it
// follow a pointer that slides off, so that it still hears the release.
pub view Pad() {
  <button
    id="pad"
    class="pad plain"
    aria-label="Jump"
    autofocus
    on.pointerdown={if event.button == 0 { game.press() }}
    on.pointerup={game.release()}
    on.pointermove={}
    on.pointercancel={game.release()}
    on.contextmenu.prevent={game.release()}
    on.blur={game.release()}
    on.keydown={press_key(event)}
    on.keyup={if is_jump_key(event) { game.release() }}
  >
    match game.phase {
      :ready => <span>"Get ready…"</span>
      :over => <span class.landed={game.turn.run.outcome == :cleared}>
        if game.turn.run.outcome == :cleared { "Made it!" } else { "Missed" }
        <small>"Press again for another go"</small>
      </span>
      :running | :off => ""
    }
  </button>
}

fn is_jump_key(event: KeyEvent) -> Bool { event.key is " " | "ArrowUp" | "Enter" }

fn press_key(event: KeyEvent) {
  if event.key == "Escape" {
    game.leave()
    Window.focus("play")
  } else if is_jump_key(event) {
    event.prevent_default()
    if not event.repeat { game.press() }
  }
}

pub view Score() {
  <p class="score">
    <span>"Jump with " <kbd>"Space"</kbd> " or by pressing the picture. Hold to go higher."</span>
    if game.tries > 0 { <b>"Landed {game.landings} of {game.tries}"</b> }
  </p>
}

pub view Commentary() {
  if game.phase != :over { "Watch the edge." } else { <Result/> }
}

view Result() {
  run = game.turn.run

  <b>
    if game.turn.pressed_on is some(frame) {
      "You pressed on frame {frame}:"
    } else {
      "You didn't jump:"
    }
  </b>
  " the hero {commentary.ending(workbench.level, run)}"
  if run.outcome != :cleared {
    " {commentary.advice(game.turn.pressed_on, workbench.window(:held))}"
  }
}
