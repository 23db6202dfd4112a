// The reach table as a side view, in tiles from the near ledge's corner.
import ../rules/design { Setting }
import ../rules/reach { Column }
import ../rules/wording
import ../survey
import ../workbench
import ./camera { Bounds, Camera, Point }

fn point(gap: Int, ledge: Int) -> Point {
  Point { x: Setting.gap.number(gap), y: Setting.ledge.number(ledge) }
}

fn whole_tiles(from: F64, to: F64) -> List<F64> {
  first = from.ceil()
  List.filled_by((to - first).to_int_clamped(0) + 1, i => first + F64(i))
}

pub view ReachMap() {
  live present = point(workbench.design.gap, workbench.design.ledge)
  live far_corner = point(max(workbench.design.gap, survey.last_widest else 0), survey.ledges[0])
  live camera = Camera.fit(400.0, 380.0, Bounds {
    left: -2.0,
    right: @far_corner.x + 1.0,
    bottom: Setting.ledge.number(Setting.ledge.low) - 1.5,
    top: @far_corner.y + 1.0,
  })

  <figure class="map">
    <svg viewBox="0 0 400 380" role="img" aria-label="The reach table as a side view">
      <Ground camera={@camera}/>
      <PresentGap camera={@camera} corner={@present}/>
      for column in reverse Column.all { <Stretches camera={@camera} column={column}/> }
      for column in reverse Column.all { <Outline camera={@camera} column={column}/> }
      <PresentMark camera={@camera} corner={@present}/>
    </svg>
    <ul class="legend">
      for column in Column.all { <li class={column.name}>{column.label}</li> }
    </ul>
  </figure>
}

// The near ledge, and the grid of tiles with its numbers.
view Ground(camera: Camera) {
  bounds = camera.bounds
  (across, up) = (whole_tiles(bounds.left, bounds.right), whole_tiles(bounds.bottom, bounds.top))
  spacing = if camera.scale() < 22.0 { 2.0 } else { 1.0 }

  <rect class="start" y={camera.y(0.0)} width={camera.x(0.0)} height={camera.height}/>
  <path class="tiles" d={across.map(x => "M{camera.x(x)} 0V{camera.height}").join("")}/>
  <path class="tiles" d={up.map(y => "M0 {camera.y(y)}H{camera.width}").join("")}/>
  <path class="top" d="M0 {camera.y(0.0)}H{camera.x(0.0)}"/>
  for i, x in across key i {
    if x >= 0.0 and x % spacing == 0.0 and camera.x(x) < camera.width - 10.0 {
      <text x={camera.x(x)} y={camera.height - 6.0} text-anchor="middle">{wording.short(x)}</text>
    }
  }
  for i, y in up key i {
    if y % spacing == 0.0 and 10.0 < camera.y(y) < camera.height - 24.0 {
      <text x="20" y={camera.y(y) + 4.0} text-anchor="end">{wording.short(y)}</text>
    }
  }
}

view PresentGap(camera: Camera, corner: Point) {
  (x, y) = (camera.x(corner.x), camera.y(corner.y))

  <path class="goal" d="M{x} {camera.height}V{y}H{camera.width}V{camera.height}"/>
}

// The label goes on whichever side has room for it.
view PresentMark(camera: Camera, corner: Point) {
  (x, y) = (camera.x(corner.x), camera.y(corner.y))
  is_at_right = x > camera.width - 110.0

  <circle class="corner" cx={x} cy={y} r="6"/>
  <text
    class="now"
    x={if is_at_right { x - 8.0 } else { x + 8.0 }}
    y={y - 8.0}
    text-anchor={if is_at_right { "end" } else { "start" }}
  >
    "Now: {wording.tiles(corner.x)}"
  </text>
}

// A bar for each cell, over the gaps that it stands for.
view Stretches(camera: Camera, column: Column) {
  bars = survey.rows.filter_map(row => {
    span = try row.cell(column)
    camera.line([point(span.narrowest, row.ledge), point(span.widest, row.ledge)])
  })

  <path class="bars {column.name}" d={bars.join("")}/>
}

// A dot on each cell's widest gap. A line joins those of neighboring rows, and stops at a dash.
view Outline(camera: Camera, column: Column) {
  ends = survey.rows.map(row => row.cell(column).map(span => point(span.widest, row.ledge)))
  joins = List.filled_by(max(0, ends.size - 1), i => {
    if (ends[i], ends[i + 1]) is (some(upper), some(lower)) {
      camera.line([upper, lower])
    } else {
      ""
    }
  })

  <path class="outline {column.name}" d={joins.join("")}/>
  <path class="ends {column.name}" d={camera.dots(ends.filter_map(end => end))}/>
}
