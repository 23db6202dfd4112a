// Code to paste into a game, with the same constants and the same update order as the page steps.
import ./design { Design }
import ./motion { Physics }
import ./wording

pub table Language | label: Str   | file: Str | comment: Str | indent: Str | line_end: Str {
  javascript       | "JavaScript" | "jump.js" | "//"         | "  "        | ";"
  python           | "Python"     | "jump.py" | "#"          | "    "      | ""
  gdscript         | "GDScript"   | "jump.gd" | "#"          | "\t"        | ""
  csharp           | "C#"         | "Jump.cs" | "//"         | "    "      | ";"
}

// A speed that the page finds to be exactly zero can be a hair either side of it in floats, which
// may give the hero one more frame of rising gravity. So the code treats anything up to this as
// zero. The least real speed is 0.001 tiles/s divided by the frame rate, which is four times as
// much.
const still_speed = "0.000001"

pub data Target { language: Language, is_y_down: Bool }

pub fn write(design: Design, physics: Physics, target: Target) -> Text {
  lines = heading(design, target) + declarations(design, physics, target.language) + [""]
  (lines + step_function(design, physics, target)).join("\n")
}

fn heading(design: Design, target: Target) -> List<Text> {
  kind = if design.is_corrected { "Corrected" } else { "Uncorrected textbook" }
  unit = if design.tile_size == 1 { "tiles" } else { "pixels, {design.tile_size} to a tile" }
  direction = if target.is_y_down { "down" } else { "up" }
  [
    "{target.language.comment} {kind} constants for a fixed {design.frame_rate} steps a second.",
    "{target.language.comment} Lengths are in {unit}, and y points {direction}.",
  ]
}

fn declarations(design: Design, physics: Physics, language: Language) -> List<Text> {
  constants = physics.constants
  var lengths: List<(Str, Int)> = [
    ("RUN_SPEED", design.thousandths(:run_speed)),
    ("LAUNCH_SPEED", constants.launch_speed),
    ("RISE_GRAVITY", constants.rise_gravity),
    ("FALL_GRAVITY", constants.fall_gravity),
    ("RELEASE_GRAVITY", constants.release_gravity),
  ]
  if physics.top_fall_speed is some(top) { lengths.push(("TOP_FALL_SPEED", top)) }

  var lines: List<Text> = [declare(language, "DT", "1.0 / {physics.frame_rate}.0")]
  for (name, value) in lengths {
    lines.push(declare(language, name, wording.thousandths(value * design.tile_size)))
  }

  note = "{language.comment} Any less is just rounding."
  lines + ["{declare(language, "STILL_SPEED", still_speed)} {note}"]
}

fn declare(language: Language, name: Str, value: Str) -> Text {
  match language {
    :javascript => "const {name} = {value};"
    :python => "{name} = {value}"
    :gdscript => "const {name} = {value}"
    :csharp => "const double {name} = {value};"
  }
}

fn step_function(design: Design, physics: Physics, target: Target) -> List<Text> {
  language = target.language
  statements = choose_gravity(target) + moves(physics, target)
  var body = statements.map(statement => "{statement}{language.line_end}")
  for line in collision_advice(design) { body.push("{language.comment} {line}") }

  var lines: List<Text> = [
    "{language.comment} Call this once a step. `jumps` is true on the step that a jump begins.",
  ]
  if design.coyote > 0 {
    lines.push(
      "{language.comment} Allow one for {wording.frames(design.coyote)} after the hero runs off a ledge."
    )
  }

  // These languages' vectors often hold 32-bit floats, whose rounding can exceed the still speed.
  if language is :gdscript | :csharp {
    lines.push(
      "{language.comment} Keep the hero's vertical speed in a 64-bit float. Many vectors hold only 32 bits."
    )
  }

  lines.push(signature(language))
  for line in body { lines.push("{language.indent}{line}") }
  if language is :javascript | :csharp { lines.push("}") }
  lines
}

// A plain box test would drop the hero a step sooner than the page does. The last line is there
// because the hero has ground on the step that takes it off the ledge, but can't then jump from it.
fn collision_advice(design: Design) -> List<Text> {
  for_a_jump = if design.coyote > 0 {
    "also the first of coyote time"
  } else {
    "too late for a jump"
  }

  [
    "Resolve collisions here, and set hero.vy to 0 on the ground.",
    "To get the same window, look for ground at the x from before this step, so that",
    "the hero starts to drop on the step after the one that takes it off a ledge.",
    "That first step of the drop is {for_a_jump}.",
  ]
}

table signature(language: Language) -> Str {
  :javascript => `function step(hero, jumps, held) {`
  :python     => "def step(hero, jumps, held):"
  :gdscript   => "func step(hero, jumps, held):"
  :csharp     => `void Step(Hero hero, bool jumps, bool held) {`
}

// What comes before the name of a new local variable.
table local(language: Language) -> Str {
  :javascript => "let "
  :python     => ""
  :gdscript   => "var "
  :csharp     => "double "
}

fn choose_gravity(target: Target) -> List<Text> {
  launch = if target.is_y_down { "hero.vy = -LAUNCH_SPEED" } else { "hero.vy = LAUNCH_SPEED" }
  is_rising = if target.is_y_down { "hero.vy < -STILL_SPEED" } else { "hero.vy > STILL_SPEED" }
  match target.language {
    :javascript | :csharp => [
      "if (jumps) {launch}",
      "{local(target.language)}gravity = FALL_GRAVITY",
      "if ({is_rising}) gravity = held ? RISE_GRAVITY : RELEASE_GRAVITY",
    ]
    :python | :gdscript => [
      "if jumps: {launch}",
      "{local(target.language)}gravity = FALL_GRAVITY",
      "if {is_rising}: gravity = RISE_GRAVITY if held else RELEASE_GRAVITY",
    ]
  }
}

fn moves(physics: Physics, target: Target) -> List<Text> {
  down = if target.is_y_down { "+" } else { "-" }
  (run, pull, move) =
    ("hero.x += RUN_SPEED * DT", "hero.vy {down}= gravity * DT", "hero.y += hero.vy * DT")
  match (physics.order, physics.top_fall_speed) {
    (:velocity_first, none) => [run, pull, move]
    (:position_first, none) => [run, move, pull]
    (:averaged, none) => [run, "hero.y += (hero.vy {down} gravity * DT / 2) * DT", pull]
    (:velocity_first, some(_)) => [run, pull, cap_fall(target), move]
    (:position_first, some(_)) => [run, move, pull, cap_fall(target)]
    (:averaged, some(_)) => [
      run,
      "{local(target.language)}before = hero.vy",
      pull,
      cap_fall(target),
      "hero.y += (before + hero.vy) / 2 * DT",
    ]
  }
}

fn cap_fall(target: Target) -> Text {
  (beyond, top) = if target.is_y_down { (">", "TOP_FALL_SPEED") } else { ("<", "-TOP_FALL_SPEED") }
  match target.language {
    :javascript | :csharp => "if (hero.vy {beyond} {top}) hero.vy = {top}"
    :python | :gdscript => "if hero.vy {beyond} {top}: hero.vy = {top}"
  }
}
