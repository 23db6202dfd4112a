// The picture of the gap, with the ideal arcs laid over the stepped positions.
import ../game
import ../rules/wording
import ../viewport
import ../workbench { tiles }
import ./camera { Camera }
import ./grip
import ./runs { ChosenRun, PlayedRun }
import ./scene
import ./scenery

live near_edge = tiles(workbench.level.course.near_edge)
live far_edge = tiles(workbench.level.course.far_edge)
live ledge_top = tiles(workbench.level.course.ledge_top)
live pit_floor = tiles(workbench.level.course.pit_floor)
live bounds = scene.bounds(workbench.design, workbench.level, workbench.outcomes(:held))

pub view Stage() {
  live fitted = if viewport.is_narrow {
    Camera.fit(400.0, 230.0, @bounds)
  } else {
    Camera.fit(840.0, 330.0, @bounds)
  }

  // The camera holds still during a drag, so that the ledge stays under the pointer.
  live camera = grip.drag?.camera else @fitted

  <svg
    class="stage {workbench.jump.name}"
    viewBox="0 0 {@camera.width} {@camera.height}"
    role="img"
    aria-label="The hero's jump over the gap"
  >
    <Terrain camera={@camera}/>
    <Measures camera={@camera}/>
    if game.is_on { <PlayedRun camera={@camera}/> } else { <ChosenRun camera={@camera}/> }
  </svg>
  if not game.is_on { <grip.Grip camera={@camera}/> }
}

view Terrain(camera: Camera) {
  <scenery.Backdrop camera={camera}/>
  <scenery.Grid camera={camera} near_edge={@near_edge}/>
  <scenery.Pit camera={camera} near_edge={@near_edge} far_edge={@far_edge} floor={@pit_floor}/>
  <scenery.Ledge class="near" camera={camera} edge={@near_edge} top={0.0} end={camera.bounds.left}/>
  <scenery.Ledge
    class="far"
    camera={camera}
    edge={@far_edge}
    top={@ledge_top}
    end={camera.bounds.right}
  />
}

// The height that was asked for, the width of the gap, and where a takeoff succeeds.
view Measures(camera: Camera) {
  target = workbench.design.number(:height)
  ruler = camera.y(@pit_floor + 0.5)
  fronts = workbench.window(workbench.jump).map(frame => tiles(frame * workbench.level.stride))

  <path class="target" d="M0 {camera.y(target)}H{camera.width}"/>
  if not game.is_on {
    <text x="10" y={camera.y(target) - 6.0}>"Asked for: {wording.tiles(target)}"</text>
  }
  <path class="ruler" d="M{camera.x(@near_edge)} {ruler}H{camera.x(@far_edge)}"/>
  <text x={camera.x((@near_edge + @far_edge) / 2.0)} y={ruler - 6.0} text-anchor="middle">
    {wording.tiles(@far_edge - @near_edge)}
  </text>
  <path class="window" d={fronts.map(x => "M{camera.x(x)} {camera.y(0.0)}v9").join("")}/>
}
