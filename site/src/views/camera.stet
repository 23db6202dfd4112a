// Fits a part of the world into a picture, and turns its points into SVG paths.
import ../rules/wording

pub data Point { x: F64, y: F64 }

// A part of the world, where y goes up.
pub data Bounds { left: F64, right: F64, bottom: F64, top: F64 }

pub data Camera { width: F64, height: F64, bounds: Bounds }

// Shows all of `bounds`, and as much more as keeps the tiles square. Spare height is mostly sky.
pub fn Camera.fit(width: F64, height: F64, bounds: Bounds) -> Camera {
  (across, up) = (bounds.right - bounds.left, bounds.top - bounds.bottom)
  scale = min(width / across, height / up)
  (spare_across, spare_up) = (width / scale - across, height / scale - up)
  widened = Bounds {
    left: bounds.left - spare_across / 2.0,
    right: bounds.right + spare_across / 2.0,
    bottom: bounds.bottom - spare_up * 0.25,
    top: bounds.top + spare_up * 0.75,
  }

  Camera { width, height, bounds: widened }
}

// The pixels in one unit across.
pub fn Camera.scale(self) -> F64 { @width / (@bounds.right - @bounds.left) }

pub fn Camera.x(self, x: F64) -> F64 { (x - @bounds.left) * @scale() }

pub fn Camera.y(self, y: F64) -> F64 {
  (@bounds.top - y) * @height / (@bounds.top - @bounds.bottom)
}

// A transform that puts the origin at a point, and makes the unit a tile. Inside it, y goes down.
pub fn Camera.place(self, x: F64, y: F64) -> Text {
  "translate({@pixel(Point { x, y })}) scale({@scale()})"
}

pub fn Camera.line(self, points: [Point]) -> Text {
  "M" + points.map(point => @pixel(point)).join("L")
}

// Each point is a line of no length, which a round cap draws as a dot.
pub fn Camera.dots(self, points: [Point]) -> Text {
  points.map(point => "M{@pixel(point)}h0").join("")
}

fn Camera.pixel(self, point: Point) -> Text {
  "{wording.short(@x(point.x))} {wording.short(@y(point.y))}"
}

// Enough points of a function, from 0 to `end`, to look like a smooth curve.
pub fn sample(end: F64, point_at: fn(F64) -> Point) -> List<Point> {
  List.filled_by(121, i => point_at(end * F64(i) / 120.0))
}

test "a fitted camera keeps tiles square, and centers what it shows" {
  camera = Camera.fit(200.0, 100.0, Bounds { left: 0.0, right: 10.0, bottom: 0.0, top: 10.0 })
  expect camera.line([Point { x: 0.0, y: 0.0 }, Point { x: 10.0, y: 10.0 }]) == "M50 100L150 0"
}
