// Lets the developer try the gap with their own thumbs.
import ./pace { Pace }
import ./replay
import ./rules/turn { Turn }
import ./workbench

const time_to_get_ready = 800ms

pub type Phase = off | ready | running | over

pub var phase = Phase.off
pub var turn = Turn()
pub var tries = 0
pub var landings = 0

pub live is_on = @phase != :off

// A turn and a score belong to the level that they were played on.
task leave_changed_level {
  restart on workbench.level

  leave()
}

task count_down {
  run while @phase == :ready

  await sleep(time_to_get_ready)
  @phase = :running
}

task play {
  run while @phase == :running

  var pace = Pace(await Window.next_frame())
  while not @turn.is_over() {
    now = await Window.next_frame()
    for _ in 0..pace.frames_due(now, workbench.design.frame_rate, replay.is_slow) {
      @turn.advance(workbench.level)
    }
  }

  @tries += 1
  if @turn.run.outcome == :cleared { @landings += 1 }
  @phase = :over
}

pub fn start() {
  replay.stop()
  @turn = Turn()
  @phase = :ready
}

pub fn leave() {
  @phase = :off
  @tries = 0
  @landings = 0
}

// The one button jumps, or starts the next turn once this one is over.
pub fn press() {
  match @phase {
    :running => @turn.press()
    :over => start()
    :off | :ready => return
  }
}

pub fn release() { @turn.release() }
