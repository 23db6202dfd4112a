// How a game moves its hero up and down, one frame at a time.
//
// All of it is whole-number arithmetic, so nothing is rounded between the constants that the page
// prints and the positions that it judges. Lengths are in ticks. A tile has 2000 × rate² of them,
// which makes half a frame's worth of any constant a whole number.
import ./flight

pub table Order  | label: Str       | formula: Str {
  velocity_first | "Velocity first" | "v -= g·dt; y += v·dt"
  position_first | "Position first" | "y += v·dt; v -= g·dt"
  averaged       | "Averaged"       | "y += (v + new v)/2·dt"
}

// A constant counts thousandths of a tile, per second or per second squared.
pub type Constant = Int where it >= 1

pub data Constants {
  launch_speed: Constant,
  rise_gravity: Constant,
  fall_gravity: Constant,
  release_gravity: Constant,
}

pub type FrameRate = Int where it >= 1

pub data Physics {
  constants: Constants,
  order: Order,
  frame_rate: FrameRate,
  top_fall_speed: Constant? = none,
}

// The height of the hero's feet in ticks, and how many ticks it gains in a frame. Speeds are even,
// so the average of two is a whole number.
pub data Body { height: Int = 0, speed: Int = 0 } where speed % 2 == 0

// The ticks in one tile.
pub spec fn Physics.tile(self) -> Int { 2000 * @frame_rate * @frame_rate }

// Converts thousandths of a tile to ticks.
pub fn Physics.ticks(self, length: Int) -> Int {
  claim result * 1000 == length * @tile()

  length * 2 * @frame_rate * @frame_rate
}

// Converts thousandths of a tile per second to ticks per frame.
pub fn Physics.ticks_per_frame(self, speed: Int) -> Int {
  claim result * @frame_rate * 1000 == speed * @tile()

  speed * 2 * @frame_rate
}

pub fn Physics.tiles(self, ticks: Int) -> F64 { F64(ticks) / F64(@ticks(1000)) }

pub fn Physics.seconds(self, frames: Int) -> F64 { F64(frames) / F64(@frame_rate) }

pub fn Physics.launch(self, body: Body) -> Body {
  claim result.height == body.height
  claim result.speed * @frame_rate * 1000 == @constants.launch_speed * @tile()

  Body { ..body, speed: @ticks_per_frame(@constants.launch_speed) }
}

pub fn Physics.gravity(self, body: Body, is_held: Bool) -> Constant {
  // The button only matters while the hero is rising.
  claim if body.speed > 0 and is_held { result == @constants.rise_gravity }
  claim if body.speed > 0 and not is_held { result == @constants.release_gravity }
  claim if body.speed <= 0 { result == @constants.fall_gravity }

  if body.speed <= 0 { return @constants.fall_gravity }
  if is_held { @constants.rise_gravity } else { @constants.release_gravity }
}

// Whether gaining so many ticks in a frame is a fall that's over the top fall speed.
pub spec fn Physics.is_too_fast(self, climb: Int) -> Bool {
  @top_fall_speed is some(top) and -climb > 2 * @frame_rate * top
}

pub fn Physics.step(self, body: Body, is_held: Bool) -> Body {
  // Gravity changes the speed, and a fall that's then over the top fall speed becomes that speed.
  spec pulled = body.speed - 2 * @gravity(body, is_held)
  claim if @is_too_fast(pulled) {
    @top_fall_speed is some(top) and -result.speed * @frame_rate * 1000 == top * @tile()
  } else {
    result.speed == pulled
  }

  // In tiles and seconds, any other step is a loss of g·dt with nothing rounded.
  claim if not @is_too_fast(pulled) {
    (body.speed - result.speed) * @frame_rate * @frame_rate * 1000
      == @gravity(body, is_held) * @tile()
  }

  // The orders agree on the new speed, and differ only in which speed moves the hero.
  claim match @order {
    :velocity_first => result.height == body.height + result.speed
    :position_first => result.height == body.height + body.speed
    :averaged => 2 * (result.height - body.height) == body.speed + result.speed
  }

  var speed = body.speed - 2 * @gravity(body, is_held)
  if @top_fall_speed is some(top) { speed = max(speed, -@ticks_per_frame(top)) }
  climb = match @order {
    :velocity_first => speed
    :position_first => body.speed
    :averaged => (body.speed + speed) / 2
  }

  Body { height: body.height + climb, speed }
}

// How long the jump button stays down.
pub type Press = held | tapped(frames: Int)

pub fn Press.is_down(self, frames_since_takeoff: Int) -> Bool {
  claim result == not (self is :tapped(frames) and frames <= frames_since_takeoff)

  match self {
    :held => true
    :tapped(frames) => frames_since_takeoff < frames
  }
}

// A jump on level ground. It has a height for each frame, from the takeoff to the first frame
// that's back at the ground or below it.
pub data Arc { heights: List<Int> }

pub fn Physics.arc(self, press: Press) -> Arc {
  claim every frame, height in result.heights { height == flight.height(self, press, frame) }
  claim flight.lands_on(self, press, result.heights.size - 1)
  claim result.heights.max() == flight.peak(self, press)
  claim terminates

  var body = @launch(Body {})
  var heights: List<Int> = [0]
  loop {
    invariant heights.size >= 1 and body.height == heights[heights.size - 1] and body.height >= 0
    invariant body.speed == flight.speed(self, press, heights.size - 1)
    invariant every frame, height in heights { height == flight.height(self, press, frame) }
    invariant heights.max() is some(top)
      and top + flight.rise_left(self, press, heights.size - 1, body.speed)
        == flight.peak(self, press)
      and (top == body.height or body.speed <= 0)
    decreases (max(0, body.speed + 1), body.height)

    body = @step(body, press.is_down(heights.size - 1))
    heights.push(body.height)
    if body.height <= 0 { return Arc { heights } }
  }
}

pub fn Arc.peak(self) -> Int { @heights.max() else 0 }

pub fn Arc.frames_at_or_above(self, height: Int) -> Int { @heights.count(it => it >= height) }

pub fn Arc.air_frames(self) -> Int { @heights.size - 1 }
