// What the held jump lacks of the wanted window, and the changes that would give it that.
import ../rules/offers { Offer }
import ../rules/wording
import ../survey
import ../workbench

pub view Shortfall() {
  if not survey.lacks_window { return }

  <div class="note shortfall">
    <p>
      "The held jump has "
      <b>"{wording.frames(survey.held_frames)} of the {workbench.design.wanted_frames()} wanted"</b>
      "."
    </p>
    <div
      class="offers"
      role="group"
      aria-label="What would clear it"
      aria-busy={survey.offered is none}
    >
      match survey.offered {
        none => <p class="muted">"Looking for what would clear it…"</p>
        some([]) => <p>"Changing just one of Gap width, Ledge height and Coyote time won't do."</p>
        some(found) => for offer in found key offer.setting { <OfferButton offer={offer}/> }
      }
    </div>
  </div>
}

// Taking an offer removes its button, so the focus goes to the verdict.
fn accept(offer: Offer) {
  Window.focus("verdict")
  survey.accept(offer.setting)
}

view OfferButton(offer: Offer) {
  <button class="small" on.click={accept(offer)}>
    <span>"{offer.setting.label} {wording.setting_value(offer.setting, offer.value)}"</span>
    " "
    <small>"gives {wording.frames(offer.frames)}"</small>
  </button>
}
