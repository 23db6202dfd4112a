// The constants, and whether they give the jump that was asked for.
import ../rules/accuracy
import ../rules/tuning
import ../rules/wording
import ../workbench

pub view ConstantsCard() {
  live constants = workbench.physics.constants

  <section class="card constants">
    <header>
      <h2>"Your constants"</h2>
      <div class="segmented" role="group" aria-label="Which constants">
        <Choice label="Textbook" is_corrected={false}/>
        <Choice label="Corrected" is_corrected={true}/>
      </div>
    </header>
    <dl>
      <Figure name="Launch speed" value={@constants.launch_speed} unit="tiles/s"/>
      <Figure name="Gravity rising" value={@constants.rise_gravity} unit="tiles/s²"/>
      <Figure name="Gravity falling" value={@constants.fall_gravity} unit="tiles/s²"/>
      <Figure name="Gravity once let go" value={@constants.release_gravity} unit="tiles/s²"/>
      if workbench.physics.top_fall_speed is some(top) {
        <Figure name="Top fall speed" value={top} unit="tiles/s"/>
      }
    </dl>
    <Accuracy/>
    <ChangedFall/>
    <RaisedTopFallSpeed/>
    <TapLimit/>
  </section>
}

view Choice(label: Str, is_corrected: Bool) {
  <button
    aria-pressed={workbench.design.is_corrected == is_corrected}
    on.click={workbench.set_corrected(is_corrected)}
  >
    {label}
  </button>
}

view Figure(name: Str, value: Int, unit: Str) {
  <div><dt>{name}</dt><dd><b>{wording.thousandths(value)}</b> " {unit}"</dd></div>
}

view Accuracy() {
  design = workbench.design
  peak = accuracy.held_height(design, workbench.physics)
  air_time = wording.frames(workbench.held_arc.air_frames())
  wanted_peak = wording.tiles(design.number(:height))
  wanted_air_time = wording.frames(design.air_frames())
  is_on_target = accuracy.is_as_asked(design, workbench.physics)

  <p class="accuracy" class.on-target={is_on_target}>
    <span>
      "At {design.frame_rate} fps, a held jump really goes " <b>{peak}</b> " high and lasts "
      <b>{air_time}</b>
      if is_on_target {
        ", as you asked."
      } else {
        ". You asked for {wanted_peak} and {wanted_air_time}."
      }
    </span>
    if not is_on_target and not design.is_corrected {
      <button class="link" on.click={workbench.set_corrected(true)}>"Correct it"</button>
    }
  </p>
}

view ChangedFall() {
  design = workbench.design
  fall = accuracy.changed_fall(design, workbench.physics) else return

  <p class="note changed-fall">
    "To land on time, the fall is {wording.setting_value(:fall, fall)}×. You asked for {wording.setting_value(:fall, design.fall)}×."
  </p>
}

view RaisedTopFallSpeed() {
  design = workbench.design
  top = accuracy.raised_top_fall_speed(design, workbench.physics) else return
  asked = wording.setting_value(:top_fall_speed, design.top_fall_speed)

  <p class="note raised-speed">
    "To land on time with a margin of {wording.thousandths(tuning.margin)} tiles, the top fall speed is {wording.thousandths(top)} tiles/s. You asked for {asked}, which is too slow for that at any falling gravity. To keep it, try "
    if accuracy.does_even_fall_keep_top_speed(design) { "a smaller Faster fall, or " }
    "a longer or a lower jump."
  </p>
}

view TapLimit() {
  design = workbench.design
  limit = accuracy.tap_limit(design, workbench.corrected) else return

  <p class="note tap-limit">
    "A tap of {wording.frames(design.tap_frames())} can't stop as low as {wording.tiles(limit.wanted)}. Even corrected, it goes {wording.tiles(limit.lowest)} high. Try a shorter or a higher tap."
  </p>
}
