// Runs the code that the page offers in real JavaScript and Python, with their rounded floats, and
// checks that the hero is where the page says on every frame. It also checks that the hero's
// vertical speed is what has to have 64 bits, and that its height needn't.
import exec
import /site/src/rules/design { Design }
import /site/src/rules/link
import /site/src/rules/motion { Body, Order, Physics, Press }
import /site/src/rules/presets { Preset }
import /site/src/rules/snippet { Language, Target }
import /site/src/rules/tuning

// Prints the hero's y after each frame, and then its x. If the button is never held, it just falls.
fn command(language: Language, code: Str, frames: Int, held_frames: Int) -> List<Text> {
  if language == :javascript {
    [
      "node",
      "-e",
      """
        {code}
        const hero = \{ x: 0, y: 0, vy: 0 };
        for (let i = 0; i < {frames}; i++) \{
          step(hero, i == 0 && i < {held_frames}, i < {held_frames});
          console.log(String(hero.y));
        }
        console.log(String(hero.x));
        """,
    ]
  } else {
    [
      "python3",
      "-c",
      """
        {code}
        import types
        hero = types.SimpleNamespace(x=0, y=0, vy=0)
        for i in range({frames}):
            step(hero, i == 0 and i < {held_frames}, i < {held_frames})
            print(hero.y)
        print(hero.x)
        """,
    ]
  }
}

fn run(words: List<Text>) -> List<F64> {
  exec.output(exec.any_command(words), timeout: 60s).lines().filter_map(line => line.to_float())
}

const no_press = Press.tapped(0)

// The page's height after each step, down to the floor of its deepest pit.
fn path(physics: Physics, press: Press) -> List<Int> {
  var body = if press == no_press { Body {} } else { physics.launch(Body {}) }
  var heights = List<Int>()
  while body.height > physics.ticks(-8000) {
    body = physics.step(body, press.is_down(heights.size))
    heights.push(body.height)
  }

  heights
}

fn agrees(design: Design, target: Target, press: Press) -> Bool {
  physics = tuning.selected(design)
  heights = path(physics, press)
  pixels = design.number(:tile_size)
  var expected =
    heights.map(height => physics.tiles(height) * if target.is_y_down { -pixels } else { pixels })
  expected.push(physics.seconds(heights.size) * design.number(:run_speed) * pixels)

  held_frames = if press is :tapped(frames) { frames } else { heights.size }
  words =
    command(target.language, snippet.write(design, physics, target), heights.size, held_frames)
  printed = run(words)
  printed.size == expected.size
    and printed.size.all_below(i => printed[i].is_near(expected[i], 1e-6))
}

// How many tiles a held jump strays from the page's path before it lands, if the hero holds these
// fields in 32-bit floats.
fn stray(design: Design, narrow_fields: [Str]) -> F64 {
  physics = tuning.selected(design)
  arc = physics.arc(:held)
  code = """
    {snippet.write(design, physics, Target { language: :javascript, is_y_down: false })}
    const wideStep = step;
    step = (hero, jumps, held) => \{
      wideStep(hero, jumps, held);
      {narrow_fields.map(field => "hero.{field} = Math.fround(hero.{field});").join(" ")}
    };
    """

  printed = run(command(:javascript, code, arc.air_frames(), arc.air_frames()))
  var worst = 0.0
  for frame in 1..arc.air_frames() {
    height = printed[frame - 1] / design.number(:tile_size)
    worst = max(worst, (height - physics.tiles(arc.heights[frame])).abs())
  }

  worst
}

// In the first three, the hero's speed comes to exactly zero at the top, where floats are a hair
// off. In the last, it's left with the least speed that any design can have, so it's still rising.
const close_calls: List<Text> = [
  "duration~0.75~fall~4~frame_rate~120",
  "duration~0.75~fall~4~frame_rate~240~tile_size~1",
  "duration~0.75~fall~4~frame_rate~238~height~10~tile_size~256",
  "height~0.6~duration~1.2~fall~3.2~frame_rate~239~tile_size~1",
]

// The correction keeps the second's top fall speed, and raises the third's. In the last, one step
// takes the hero from rising to its top fall speed.
const capped_falls: List<Text> = [
  "top_fall_speed~12",
  "top_fall_speed~12.55~tile_size~7~corrected",
  "top_fall_speed~6~corrected",
  "top_fall_speed~5~height~10~duration~0.33~frame_rate~20",
]

fn designs() -> List<Design> {
  var found = (close_calls + capped_falls).map(settings => link.read(settings))
  for preset in Preset.all {
    for is_corrected in [false, true] {
      var design = preset.applied_to(Design())
      design.set_corrected(is_corrected)
      found.push(design)
    }
  }

  found
}

fn main() -> u8 {
  var failures = 0
  if not stray(link.read("duration~0.75~fall~4"), ["y", "vy"]).is_near(0.28, 0.001) {
    Log.line("the README's example of a 32-bit speed doesn't stray by 0.28 tiles")
    failures += 1
  }

  for start in designs() {
    for order in Order.all {
      var design = copy start
      design.set_order(order)
      if stray(design, ["y"]) > 0.001 {
        Log.line("a 64-bit speed isn't enough for {link.write(design)}")
        failures += 1
      }

      for language in [Language.javascript, Language.python] {
        for (is_y_down, press) in [
          (true, Press.held),
          (false, design.tap()),
          (false, Press.held),
          (true, no_press),
        ] {
          if agrees(design, Target { language, is_y_down }, press) { continue }
          Log.line("{language.name} differs for {link.write(design)}, y down: {is_y_down}")
          failures += 1
        }
      }
    }
  }

  if failures == 0 { 0 } else { 1 }
}
