// The notice that a link was damaged.
import widgets/toasts
import ./address
import ./rules/design { Design, Setting }
import ./workbench

// What a damaged link opened as, and the settings that couldn't be read from it.
data Damage { design: Design, unread: List<Setting> }

var damage = find_damage()

fn find_damage() -> Damage? {
  Damage { design: address.design(), unread: try address.damage() }
}

// Call this once the workbench has the design from a new address.
pub fn check_address() { @damage = find_damage() }

// The toast goes when this restarts, so it lasts until it's dismissed or the design changes.
task tell_of_damage {
  restart on workbench.design, @damage

  if @damage is some(found) and found.design == workbench.design {
    _ = await toasts.show_with_button(message(found.unread), "OK", kind: :warning, duration: 0s)
  }

  @damage = none
}

fn message(unread: [Setting]) -> Text {
  notice = "Part of this link couldn't be read, so this may not be the design that was sent."
  last = unread.last() else return notice
  if unread.size == 1 { return "{notice} Check {last.label}." }
  "{notice} Check {unread[..unread.size - 1].map(it => it.label).join(", ")} and {last.label}."
}
