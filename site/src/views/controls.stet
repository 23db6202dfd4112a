// The fields for everything in a design.
import widgets/tooltips
import ../rules/design { Setting }
import ../rules/motion { Order }
import ../rules/wording
import ../workbench
import ./field { Field }

pub view Controls() {
  <aside class="controls" aria-label="Your design">
    <Group
      title="The jump"
      settings={[:height, :duration, :fall, :top_fall_speed, :tap_height, :tap_time]}
    />
    <Group title="The hero" settings={[:run_speed, :width, :coyote]}/>
    <Group title="The gap" settings={[:gap, :ledge, :run_up]}>
      <label class="check">
        <input
          type="checkbox"
          checked={workbench.design.needs_full_footing}
          on.change={workbench.set_full_footing(checked)}
        />
        "The whole hero must land on the ledge"
      </label>
    </Group>
    <Group title="The player" settings={[:window]}><WantedFrames/></Group>
    <Group title="Your game loop" settings={[:frame_rate]}><OrderChoice/></Group>
    <tooltips.Tooltips/>
  </aside>
}

view Group(title: Str, settings: [Setting], children: view()) {
  <section>
    <h2>{title}</h2>
    for setting in settings { <Field setting={setting}/> }
    children()
  </section>
}

view WantedFrames() {
  design = workbench.design

  <small class="wanted-frames">
    "That's {wording.frames(design.wanted_frames())} at {design.frame_rate} fps, rounded up."
  </small>
}

view OrderChoice() {
  <fieldset class="orders">
    <legend>"Update order"</legend>
    for order in Order.all {
      <label>
        <input
          type="radio"
          name="order"
          aria-label={order.label}
          checked={workbench.design.order == order}
          on.change={workbench.set_order(order)}
        />
        <span>{order.label}</span>
        <code>{order.formula}</code>
      </label>
    }
  </fieldset>
}
