// The title, the presets and the link to this design.
import browser
import icons { Icon }
import widgets/toasts
import ../history
import ../rules/presets { Preset }
import ../workbench

action choose(preset: Preset) {
  overlap if running

  before = workbench.design
  history.load(preset.applied_to(before))

  // There's only something to lose if the design was the developer's own.
  if Preset.all.any(it => it.describes(before)) { return }
  if await toasts.show_with_button("Loaded {preset.label}", "Undo", duration: 6s) {
    history.load(before)
  }
}

action copy_link() {
  skip if running

  history.save()
  if await Clipboard.write(window.location.href) {
    toasts.show("Link copied", kind: :success)
  } else {
    toasts.show("This browser wouldn't copy it. The link is in the address bar.", kind: :error)
  }
}

pub view Masthead() {
  <header class="masthead">
    <svg viewBox="0 0 40 40" width="40" height="40" aria-hidden="true">
      <path class="ground" d="M0 32h12v8H0zM28 26h12v14H28z"/>
      <path class="arc" d="M6 27Q17 -12 33 20"/>
    </svg>
    <hgroup>
      <h1>"Tune the Jump"</h1>
      <p>"Say how the jump should feel. Get the constants, checked frame by frame."</p>
    </hgroup>
    <div class="presets" role="group" aria-label="Presets">
      for preset in Preset.all {
        <button
          class="small ghost"
          aria-pressed={preset.describes(workbench.design)}
          on.click={choose(preset)}
        >
          {preset.label}
        </button>
      }
    </div>
    <button class="small" aria-label="Copy link" on.click={copy_link()}>
      <Icon name={icons.link}/><span class="wide-only">"Copy link"</span>
    </button>
  </header>
}
