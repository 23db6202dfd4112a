// Height against time on level ground: the ideal curve, and the frames of both sets of constants.
import ../rules/ideal { Ideal }
import ../rules/motion { Physics }
import ../rules/wording
import ../viewport
import ../workbench { Jump }
import ./camera { Bounds, Camera, Point, sample }

const chart_height = 210.0

live ideal = Ideal(workbench.design)
live frame_rate = workbench.design.number(:frame_rate)

// A point's x counts frames, and its y tiles.
fn stepped(physics: Physics, kind: Jump) -> List<Point> {
  heights = physics.arc(workbench.press(kind)).heights
  List.filled_by(heights.size, frame => Point { x: F64(frame), y: physics.tiles(heights[frame]) })
}

fn curve(kind: Jump) -> List<Point> {
  press = workbench.press(kind)
  sample(@ideal.air_time(press), time => Point {
    x: time * @frame_rate,
    y: @ideal.height_at(press, time),
  })
}

live textbook_peak = workbench.textbook.tiles(workbench.textbook.arc(:held).peak())

pub view WholeChart() {
  live frames = F64(max(workbench.textbook.arc(:held).air_frames(), workbench.design.air_frames()))
  live peak = max(@textbook_peak, workbench.design.number(:height))
  live camera = Camera {
    width: if viewport.is_narrow { 360.0 } else { 520.0 },
    height: chart_height,
    bounds: Bounds {
      left: -0.03 * @frames,
      right: 1.03 * @frames,
      bottom: -0.14 * @peak,
      top: 1.14 * @peak,
    },
  }

  <svg
    class="whole"
    viewBox="0 0 {@camera.width} {@camera.height}"
    role="img"
    aria-label="Height on each frame"
  >
    <Rules camera={@camera}/>
    <path class="ground" d="M0 {@camera.y(0.0)}H{@camera.width}"/>
    <text x={@camera.x(0.0)} y={@camera.y(0.0) + 16.0}>"Frame 0"</text>
    <text
      x={@camera.x(F64(workbench.design.air_frames())) - 8.0}
      y={@camera.y(0.0) + 16.0}
      text-anchor="end"
    >
      "Frame {workbench.design.air_frames()}"
    </text>
    for kind in Jump.all.reversed() { <Series camera={@camera} kind={kind}/> }
  </svg>
}

// A close look at the top of the held jump, at a scale that shows the textbook's error.
pub view PeakChart() {
  live height = workbench.design.number(:height)
  live span = max(0.02 * @height, 1.5 * (@textbook_peak - @height).abs())
  live peak_frame = @ideal.peak_time(:held) * @frame_rate

  // This is about how many frames the ideal jump takes to rise through the chart.
  live reach = @peak_frame * (2.0 * @span / @height).sqrt()
  live camera = Camera {
    width: if viewport.is_narrow { 360.0 } else { 300.0 },
    height: chart_height,
    bounds: Bounds {
      left: @peak_frame - @reach,
      right: @peak_frame + @reach,
      bottom: min(@height, @textbook_peak) - 1.2 * @span,
      top: max(@height, @textbook_peak) + 0.6 * @span,
    },
  }

  <svg
    class="peak"
    viewBox="0 0 {@camera.width} {@camera.height}"
    role="img"
    aria-label="The peak, close up"
  >
    <Rules camera={@camera}/>
    <Series camera={@camera} kind={:held}/>
    <text x={@camera.width - 8.0} y="16" text-anchor="end">"The peak, close up"</text>
  </svg>
}

view Rules(camera: Camera) {
  height = workbench.design.number(:height)

  <path class="target" d="M0 {camera.y(height)}H{camera.width}"/>
  <text x="8" y={camera.y(height) - 6.0}>{wording.tiles(height)}</text>
}

view Series(camera: Camera, kind: Jump) {
  <g class={kind.name} stroke-width={(camera.scale() * 0.6).clamp(2.0, 8.0)}>
    <path class="ideal" d={camera.line(curve(kind))}/>
    <path class="textbook" d={camera.dots(stepped(workbench.textbook, kind))}/>
    <path class="corrected" d={camera.dots(stepped(workbench.corrected, kind))}/>
  </g>
}
