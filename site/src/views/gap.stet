// The card that tries the jump against the gap.
import ../game
import ../rules/commentary
import ../rules/takeoffs
import ../rules/verdict
import ../workbench { Jump }
import ./gamepad
import ./shortfall { Shortfall }
import ./stage { Stage }
import ./timeline { Timeline }
import ./transport { SlowSwitch, Transport }

// The picture comes first, since the words about it change their size as the ledge is dragged.
pub view GapCard() {
  <section class="card gap">
    <div class="screen">
      <div class="picture">
        <Stage/>
        if game.is_on { <gamepad.Pad/> }
      </div>
      if not game.is_on { <Legend/> }
    </div>
    <header><Verdict/><div class="row"><SlowSwitch/><gamepad.PlayButton/></div></header>
    <TooHigh/>
    <Shortfall/>
    if game.is_on { <gamepad.Score/> } else { <Transport/> }
    <p class="caption" role="status">
      if game.is_on { <gamepad.Commentary/> } else { <Caption/> }
    </p>
    <Timeline/>
    <Notes/>
  </section>
}

view Verdict() {
  kind = Jump.all.first_where(it => not workbench.window(it).is_empty())

  <h2 id="verdict" tabindex="-1">
    if kind is some(working) {
      <span class="yes">"Cleared"</span>
      " by a {working.name} jump on {verdict.window_frames(workbench.outcomes(working))}"
    } else {
      <span class="no">"Not cleared"</span>
      if verdict.does_correction_clear(workbench.design, workbench.corrected) {
        " until you "
        <button class="link" on.click={workbench.set_corrected(true)}>
          "correct the constants"
        </button>
      } else {
        " on any frame, held or tapped"
      }
    }
  </h2>
}

view TooHigh() {
  outcomes = workbench.outcomes(:held) + workbench.outcomes(:tapped)
  frames = verdict.too_high(workbench.level, outcomes) else return

  <p class="note too-high">
    <b>"The ledge is too high for this jump at any gap width."</b>
    " Landing takes two frames with the hero's feet at or above its top, and this jump has {if frames == 0 { "none" } else { "one" }}."
  </p>
}

view Legend() {
  <ul class="legend">
    <li class="ideal">"Ideal arc"</li>
    <li class="held">"Held"</li>
    <li class="tapped">"Tapped"</li>
    <li class="takeoffs">"Good takeoffs"</li>
    <li>"Each mark is the front foot on one frame"</li>
  </ul>
}

view Caption() {
  last = workbench.attempt.last() else return

  <b>"{workbench.jump.label} from frame {workbench.takeoff}:"</b>
  " the hero {commentary.ending(workbench.level, last)}"
}

view Notes() {
  if takeoffs.can_run_across(workbench.level) {
    <p class="note">"The hero gets across without jumping at all, so this gap is no obstacle."</p>
  } else if Jump.all.any(kind => workbench.window(kind).has(0)) {
    <p class="note">
      "A jump works on the very first frame, so a longer run-up may widen the window."
    </p>
  }
}
