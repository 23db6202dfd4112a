// One run at the gap. The takeoff window, the replay and the playable game all step this same code.
import ./course { Course, Distance, Outcome, Spot }
import ./design { Design, thousandths_per_hundredth }
import ./flight
import ./motion { Body, Physics }

// The pit's floor is this many hundredths of a tile below the lower ledge.
const pit_depth = 200

// A course and a hero to run it. `stride` is the ticks that the hero runs in a frame.
pub type Level {
  pub readonly physics: Physics,
  pub readonly course: Course,
  pub readonly stride: Distance,
  pub readonly coyote_frames: Int,
}
  // The hero starts on the near ledge, above the pit, and runs toward the far one.
  claim 0 < @course.near_edge < @course.far_edge and @course.pit_floor < min(0, @course.ledge_top)
  claim @stride > 0 and @coyote_frames >= 0

pub fn Level.new(design: Design, physics: Physics) -> Level {
  // Each length is exactly the one that was asked for, which counts hundredths of a tile.
  spec tile = physics.tile()
  claim result.course.near_edge * 100 == design.run_up * tile
  claim (result.course.far_edge - result.course.near_edge) * 100 == design.gap * tile
  claim result.course.ledge_top * 100 == design.ledge * tile
  claim result.course.hero_width * 100 == design.width * tile
  claim result.course.pit_floor == min(0, result.course.ledge_top) - 2 * tile

  // A second's worth of strides covers the run speed.
  claim result.stride * physics.frame_rate * 100 == design.run_speed * tile
  claim result.physics == physics and result.coyote_frames == design.coyote
  claim result.course.needs_full_footing == design.needs_full_footing

  hundredth = physics.ticks(thousandths_per_hundredth)
  course = Course {
    near_edge: design.run_up * hundredth,
    far_edge: (design.run_up + design.gap) * hundredth,
    ledge_top: design.ledge * hundredth,
    pit_floor: (min(0, design.ledge) - pit_depth) * hundredth,
    hero_width: design.width * hundredth,
    needs_full_footing: design.needs_full_footing,
  }

  stride = physics.ticks_per_frame(design.thousandths(:run_speed))
  Level { physics, course, stride, coyote_frames: design.coyote }
}

// The strips and the verdict are worked out from the level and the tap, and the wanted window
// changes neither.
pub proof fn ignores_wanted_window(design: Design, physics: Physics, window: Int) {
  claim Level(design.changed(:window, window), physics) == Level(design, physics)
  claim design.changed(:window, window).tap() == design.tap()
}

// The hero is at full speed from frame 0, and gets one jump.
pub data Run {
  frame: Int = 0,
  front: Distance = 0,
  body: Body = Body {},
  takeoff: Int? = none,
  frames_off_ledge: Int = 0,
  outcome: Outcome? = none,
}

pub fn Run.spot(self) -> Spot {
  claim result.front == @front and result.height == @body.height

  Spot { front: @front, height: @body.height }
}

// Whether the hero's back hasn't yet reached the near edge on this frame.
pub spec fn Level.is_on_run_up(self, frame: Int) -> Bool {
  frame * @stride - @course.hero_width < @course.near_edge
}

// Whether a run's place, and its count of frames off the ledge, are those of its frame.
pub spec fn Level.is_in_step(self, run: Run) -> Bool {
  last_on_ledge = run.frame - run.frames_off_ledge
  run.front == run.frame * @stride
    and 0 <= last_on_ledge <= run.frame
    and @is_on_run_up(last_on_ledge)
    and (last_on_ledge == run.frame or not @is_on_run_up(last_on_ledge + 1))
}

pub fn Level.can_jump(self, run: Run) -> Bool {
  // There's one jump, until the coyote time after the hero's last frame over the near ledge.
  claim if @is_in_step(run) {
    result
      == (run.outcome is none and run.takeoff is none and @is_on_run_up(run.frame - @coyote_frames))
  }

  run.outcome is none and run.takeoff is none and run.frames_off_ledge <= @coyote_frames
}

// A run has to end, since it uses up its chance to jump, then its upward speed, and then its
// height.
pub spec fn Level.chance_left(self, run: Run) -> Int {
  max(0, @course.near_edge + @course.hero_width + (@coyote_frames + 1) * @stride - run.front)
}

pub spec fn Run.speed_left(self) -> Int { max(0, @body.speed + 1) }

pub spec fn Level.height_left(self, run: Run) -> Int {
  if run.outcome is none { 1 + max(0, run.body.height - @course.pit_floor) } else { 0 }
}

// The run one frame later. One that has ended stays as it is.
pub fn Level.advance(self, run: Run, is_down: Bool) -> Run {
  claim if run.outcome is not none { result == run }
  claim result.takeoff == if is_down and @can_jump(run) { some(run.frame) } else { run.takeoff }
  claim if not @can_jump(run) { not @can_jump(result) }
  claim if @is_in_step(run) { @is_in_step(result) }
  claim if run.outcome is none {
    result.frame == run.frame + 1
      and result.front == run.front + @stride
      and result.outcome == @course.contact(run.spot(), result.spot())
  }

  // The hero is off the ledge only once all of its width is.
  claim if run.outcome is none {
    is_off_ledge = result.front - @course.hero_width >= @course.near_edge
    result.frames_off_ledge == run.frames_off_ledge + if is_off_ledge { 1 } else { 0 }
  }

  // A jump starts from the height that the hero is at, and moves it on that same frame. Until then
  // the ledge holds it still. In any other case it's in the air, and only physics moves it.
  claim if run.outcome is none {
    if is_down and @can_jump(run) {
      result.body == @physics.step(@physics.launch(run.body), true)
    } else if run.takeoff is none and run.frames_off_ledge == 0 {
      result.body == run.body
    } else {
      result.body == @physics.step(run.body, is_down)
    }
  }

  // Nothing but the one jump lifts the hero, so coyote time and a second press give it no height.
  claim if result.takeoff == run.takeoff and run.body.speed <= 0 {
    result.body.height <= run.body.height
      and result.body.speed <= flight.capped(@physics, run.body.speed)
  }

  // A hero that's within its top fall speed stays so, and drops no further than that in the step.
  claim if not @physics.is_too_fast(run.body.speed) {
    not @physics.is_too_fast(min(result.body.speed, result.body.height - run.body.height))
  }

  if run.outcome is not none { return run }
  var next = Run { ..run, frame: run.frame + 1, front: run.front + @stride }
  if is_down and @can_jump(run) {
    next.takeoff = run.frame
    next.body = @physics.launch(run.body)
  }

  is_standing = next.takeoff is none and run.frames_off_ledge == 0
  if not is_standing { next.body = @physics.step(next.body, is_down) }
  if not @course.is_over_near_ledge(next.spot()) { next.frames_off_ledge += 1 }
  next.outcome = @course.contact(run.spot(), next.spot())
  next
}

// Where a game would draw the hero's feet. A frame that sinks into the ground is put back on top of
// it.
pub fn Level.resting_height(self, run: Run) -> Int {
  claim if run.outcome is some(:cleared | :toehold) { result == @course.ledge_top }
  claim if run.outcome == :too_early { result == 0 }

  // A hero that hits the side or clips the corner is never lifted onto the ledge.
  claim if run.outcome is not some(:cleared | :toehold | :too_early) {
    result == max(run.body.height, @course.pit_floor)
  }

  match run.outcome {
    some(:cleared | :toehold) => @course.ledge_top
    some(:too_early) => 0
    else => max(run.body.height, @course.pit_floor)
  }
}
