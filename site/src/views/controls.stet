// The fields for everything in a design.
import widgets/tooltips
import ../rules/design { Setting }
import ../rules/motion { Order }
import ../rules/wording
import ../workbench

table hint(setting: Setting) -> Str {
  :height     => "How high the hero's feet get when the button is held."
  :duration   => "From takeoff to landing, on level ground, with the button held."
  :fall       => "How many times stronger gravity is on the way down. 1 gives an even arc."
  :tap_height => "How high a quick tap should go, as a share of the full jump."
  :tap_time   => "How long the button stays down in a quick tap."
  :run_speed  => "The hero keeps this speed on the ground and in the air."
  :width      => "The width of the hero's collision box."
  :coyote     => "For how many frames after running off the edge a jump still works."
  :gap        => "From edge to edge. You can also drag the far ledge in the picture."
  :ledge      => "How far the far ledge is above the near one. Below zero, it's a drop."
  :run_up     => "How far the hero's front is from the edge on frame 0."
  :frame_rate => "How many times a second your game steps its physics."
  :tile_size  => "Scales the constants in the code. Use 1 if your engine counts in tiles."
}

pub view Controls() {
  <aside class="controls" aria-label="Your design">
    <Group title="The jump" settings={[:height, :duration, :fall, :tap_height, :tap_time]}/>
    <Group title="The hero" settings={[:run_speed, :width, :coyote]}/>
    <Group title="The gap" settings={[:gap, :ledge, :run_up]}>
      <label class="check">
        <input
          type="checkbox"
          checked={workbench.design.needs_full_footing}
          on.change={workbench.set_full_footing(checked)}
        />
        "The whole hero must land on the ledge"
      </label>
    </Group>
    <Group title="Your game loop" settings={[:frame_rate]}><OrderChoice/></Group>
    <tooltips.Tooltips/>
  </aside>
}

view Group(title: Str, settings: [Setting], children: view()) {
  <section>
    <h2>{title}</h2>
    for setting in settings { <Field setting={setting}/> }
    children()
  </section>
}

pub view Field(setting: Setting) {
  var is_refused = false
  live current = workbench.design.get(setting)

  task forget_refusal {
    restart on @current

    @is_refused = false
  }

  fn enter(text: Str) {
    entered = setting.read(text)
    @is_refused = entered is none
    if entered is some(number) { workbench.set(setting, number) }
  }

  <div class="field">
    <label for="field-{setting.name}" data-tip={hint(setting)}>{setting.label}</label>
    <input
      type="range"
      aria-label="{setting.label} slider"
      aria-valuetext="{wording.setting_value(setting, @current)} {setting.unit}"
      min={setting.low}
      max={setting.high}
      step={setting.step}
      value={@current}
      on.input={workbench.set(setting, value)}
    />
    <input
      id="field-{setting.name}"
      autocomplete="off"
      inputmode={if setting.low >= 0 { "decimal" }}
      aria-description={hint(setting)}
      value={wording.setting_value(setting, @current)}
      on.change={enter(value)}
    />
    <span class="unit">{setting.unit}</span>
    if @is_refused {
      <small class="danger" role="alert">
        "Enter a number from {wording.setting_value(setting, setting.low)} to {wording.setting_value(setting, setting.high)}."
      </small>
    }
  </div>
}

view OrderChoice() {
  <fieldset class="orders">
    <legend>"Update order"</legend>
    for order in Order.all {
      <label>
        <input
          type="radio"
          name="order"
          aria-label={order.label}
          checked={workbench.design.order == order}
          on.change={workbench.set_order(order)}
        />
        <span>{order.label}</span>
        <code>{order.formula}</code>
      </label>
    }
  </fieldset>
}
