// The hero and its path on the stage. A path follows the hero's front foot.
import ../game
import ../replay
import ../rules/ideal { Ideal }
import ../rules/run { Run }
import ../rules/takeoffs { Attempt }
import ../workbench { Jump, tiles }
import ./camera { Camera, Point, sample }
import ./scenery

// Both kinds of jump from the chosen takeoff. The chosen kind is on top, since they begin alike.
pub view ChosenRun(camera: Camera) {
  for kind in Jump.all.sorted_by(it => it == workbench.jump) {
    <Flight camera={camera} kind={kind}/>
  }
  if workbench.attempt.get(workbench.takeoff) is some(start) {
    <Ghost camera={camera} run={start}/>
  }
  if workbench.attempt.get(replay.frame) is some(shown) { <Hero camera={camera} run={shown}/> }
}

pub view PlayedRun(camera: Camera) {
  live flight = game.turn.flight()

  <Steps camera={camera} runs={@flight}/>
  if @flight.first() is some(start) { <Ghost camera={camera} run={start}/> }
  <Hero camera={camera} run={game.turn.run}/>
}

view Flight(camera: Camera, kind: Jump) {
  live attempt = Attempt { takeoff: workbench.takeoff, press: workbench.press(kind) }
  live flight =
    takeoffs.trace_attempt(workbench.level, @attempt).filter(run => run.frame >= @attempt.takeoff)
  live is_whole = replay.frame == replay.last_frame

  <g class="flight {kind.name}" class.faint={kind != workbench.jump}>
    <path class="ideal" d={camera.line(ideal_curve(kind, @flight))}/>
    <Steps camera={camera} runs={@flight.filter(run => @is_whole or run.frame <= replay.frame)}/>
  </g>
}

view Steps(camera: Camera, runs: [Run]) {
  spacing = tiles(workbench.level.stride) * camera.scale()

  <path
    class="steps"
    d={camera.dots(runs.map(foot))}
    stroke-width={(spacing * 0.75).clamp(2.5, 7.0)}
  />
}

view Hero(camera: Camera, run: Run) {
  <scenery.Hero
    camera={camera}
    front={tiles(run.front)}
    feet={tiles(workbench.level.resting_height(run))}
    width={workbench.design.number(:width)}
    is_hurt={run.outcome is some(:hit_side | :clipped_corner | :fell)}
  />
}

view Ghost(camera: Camera, run: Run) {
  <scenery.Ghost
    camera={camera}
    front={foot(run).x}
    feet={foot(run).y}
    width={workbench.design.number(:width)}
  />
}

fn foot(run: Run) -> Point { Point { x: tiles(run.front), y: tiles(run.body.height) } }

// The ideal jump from the same takeoff, for as long as the stepped one lasts.
fn ideal_curve(kind: Jump, flight: [Run]) -> List<Point> {
  start = foot(flight.first() else return [])
  ideal = Ideal(workbench.design)
  sample(workbench.physics.seconds(flight.size - 1), time => Point {
    x: start.x + workbench.design.number(:run_speed) * time,
    y: start.y + ideal.height_at(workbench.press(kind), time),
  })
}
