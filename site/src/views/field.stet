// One setting, as a slider and a number to type.
import ../rules/design { Setting, off }
import ../rules/wording
import ../workbench

table hint(setting: Setting) -> Str {
  :height         => "How high the hero's feet get when the button is held."
  :duration       => "From takeoff to landing, on level ground, with the button held."
  :fall           => "How many times stronger gravity is on the way down. 1 gives an even arc."
  :top_fall_speed => "The hero never falls faster than this. For no limit, type off or slide to the far end."
  :tap_height     => "How high a quick tap should go, as a share of the full jump."
  :tap_time       => "How long the button stays down in a quick tap."
  :run_speed      => "The hero keeps this speed on the ground and in the air."
  :width          => "The width of the hero's collision box."
  :coyote         => "For how many frames after running off the edge a jump still works."
  :gap            => "From edge to edge. You can also drag the far ledge in the picture."
  :ledge          => "How far the far ledge is above the near one. Below zero, it's a drop."
  :run_up         => "How far the hero's front is from the edge on frame 0."
  :frame_rate     => "How many times a second your game steps its physics."
  :tile_size      => "Scales the constants in the code. Use 1 if your engine counts in tiles."
  :window         => "How long a player should have to press jump, for a gap to count as fair."
}

// What's being typed, and the setting's value before the first key.
data Entry { text: Text, before: Int }

// A phone's number pad can't spell "off", so an empty field means that too.
fn Entry.read(self, setting: Setting) -> Int? {
  if setting.can_be_off() and @text.is_blank() { off } else { setting.read(@text) }
}

// Text that can't be used counts as no change.
fn Entry.value(self, setting: Setting) -> Int { @read(setting) else @before }

pub view Field(setting: Setting) {
  var entry: Entry? = none
  var is_refused = false
  live current = workbench.design.get(setting)
  live is_off = setting.is_off(@current)

  // Off is no limit at all, so on the slider it's one step past the highest.
  live slider_end = setting.high + if setting.can_be_off() { setting.step } else { 0 }
  live slider_value = if @is_off { @slider_end } else { @current }

  task forget_refusal {
    run while @is_refused

    await sleep(5s)
    @is_refused = false
  }

  // Back can change the setting while its field is being typed in.
  task drop_stale_entry {
    restart on @current

    if @entry is some(typed) and typed.value(setting) != @current { @entry = none }
  }

  // Each key takes effect at once. If the page changed only as the field was left, it could move
  // whatever was being clicked.
  fn type_text(text: Str) {
    typed = Entry { text, before: @entry?.before else @current }
    @entry = typed
    @is_refused = false
    workbench.set(setting, typed.value(setting))
  }

  fn finish_entry() {
    finished = @entry.take() else return
    @is_refused = finished.read(setting) is none
  }

  fn slide(number: Int) {
    @entry = none
    @is_refused = false
    workbench.set(setting, if number > setting.high { off } else { number })
  }

  <div class="field">
    <label for="field-{setting.name}" data-tip={hint(setting)}>{setting.label}</label>
    <input
      type="range"
      aria-label="{setting.label} slider"
      aria-valuetext={
        if @is_off { "off" } else { "{wording.setting_value(setting, @current)} {setting.unit}" }
      }
      min={setting.low}
      max={@slider_end}
      step={setting.step}
      value={@slider_value}
      on.input={slide(value)}
    />
    <input
      id="field-{setting.name}"
      autocomplete="off"
      inputmode={if setting.low >= 0 { "decimal" }}
      aria-description={hint(setting)}
      data-tip={hint(setting)}
      data-tip-side="right"
      value={@entry?.text else wording.setting_value(setting, @current)}
      on.input={type_text(value)}
      on.change={finish_entry()}
      on.blur={finish_entry()}
    />
    <span class="unit">{setting.unit}</span>
    if @is_refused {
      <small class="danger" role="alert">
        "Enter a number from {wording.setting_value(setting, setting.low)} to {wording.setting_value(setting, setting.high)}{if setting.can_be_off() { ", or off" } else { "" }}."
      </small>
    }
  </div>
}
