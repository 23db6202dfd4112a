// Keeps the browser's history in step with the design, for a reload, Back and Forward.
import router
import ./address
import ./link_notice
import ./rules/design { Design }
import ./workbench

// Puts the design in the present entry's address.
pub fn save() { router.replace(address.of(workbench.design)) }

// Browsers limit how often the address may change, so this waits for a slider to come to rest.
task save_changes {
  restart on workbench.design

  await sleep(250ms)
  if workbench.design != address.design() { save() }
}

// The design that's replaced keeps its entry, so that Back returns to it.
pub fn load(another: Design) {
  if another != workbench.design {
    save()
    router.step(address.of(another))
  }

  workbench.show(another)
}

task follow_back_and_forward {
  restart on router.url

  if router.arrival == :back_forward {
    workbench.show(address.design())
    link_notice.check_address()
  }
}
