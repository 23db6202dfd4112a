// Builds a small game around the JavaScript that the page offers, with the collisions that its
// comments ask for, and checks that it clears a gap on the same frames as the page does.
import exec
import random
import /site/src/rules/design { Design, Setting, off }
import /site/src/rules/link
import /site/src/rules/motion { Order }
import /site/src/rules/run { Level }
import /site/src/rules/snippet { Target }
import /site/src/rules/takeoffs
import /site/src/rules/tuning

// Stands in a list of takeoffs for a run with no jump.
const no_jump = -1

fn copied_code(design: Design) -> Text {
  target = Target { language: :javascript, is_y_down: false }
  snippet.write(design.changed(:tile_size, 1), tuning.selected(design), target)
}

// Which of the takeoffs before `end` get across in a game that's made from this code. Where the
// comments don't say otherwise, it has a plain box test, and its hero is off the ledge once it has
// no ground. As on the page, a run ends at the far ledge's side or corner.
fn game_window(design: Design, code: Str, end: Int) -> List<Int> {
  ground_x = if code.contains("ground at the x from before this step") {
    "before.x"
  } else {
    "hero.x"
  }

  is_off_ledge = if code.contains("That first step of the drop is") {
    "!isOverNear(hero.x)"
  } else {
    "!isOnNear"
  }

  game = """
    {code}
    const [near, gap, top] = [{design.number(:run_up)}, {design.number(:gap)}, {design.number(:ledge)}];
    const hair = 1e-7;
    const isOverNear = x => x - {design.number(:width)} < near - hair;
    const isOverFar = x => x > near + gap + hair;

    function clears(takeoff) \{
      const hero = \{ x: 0, y: 0, vy: 0 };
      let framesOff = 0, hasJumped = false;
      for (let frame = 0; hero.y > Math.min(0, top) - 2 + hair; frame++) \{
        const before = \{ ...hero };
        const jumps = frame == takeoff && framesOff <= {design.coyote};
        hasJumped ||= jumps;
        step(hero, jumps, true);

        const meets = height => before.y >= height - hair && hero.y <= height + hair;
        const isOnNear = isOverNear({ground_x}) && meets(0);
        const isOnFar = isOverFar(before.x) && meets(top) && !(isOnNear && top < 0);
        if (isOnFar) return hasJumped || takeoff == {no_jump};
        if (isOnNear && hasJumped) return false;
        if (isOnNear) hero.y = hero.vy = 0;
        if (isOverFar(hero.x) && Math.min(before.y, hero.y) < top - hair) return false;
        if ({is_off_ledge}) framesOff++;
      }
      return false;
    }

    for (let takeoff = {no_jump}; takeoff < {end}; takeoff++) if (clears(takeoff)) console.log(String(takeoff));
    """

  printed = exec.output(exec.any_command(["node", "-e", game]), timeout: 60s)
  printed.lines().map(line => line.to_int() else panic("the game printed {line}"))
}

fn agrees(design: Design) -> Bool {
  level = Level(design, tuning.selected(design))
  outcomes = takeoffs.outcomes(level, :held)
  var expected = takeoffs.window(outcomes)

  // The game also tries jumps that come too late for the strip, unless the hero is across by then.
  var end = outcomes.size
  if takeoffs.can_run_across(level) { expected.insert(0, no_jump) } else { end += 2 }

  found = game_window(design, copied_code(design), end)
  if found != expected {
    Log.line("{link.write(design)} clears on {found} in the game, and {expected} on the page")
  }

  found == expected
}

const coyote_jump = "coyote~12~top_fall_speed~6~gap~6.7"
const long_drop = "ledge~-6~gap~4"

// Without the comments, the game loses the first frame of one window, and the other's run across.
fn plain_box_test_differs() -> Bool {
  [jump, drop] = [coyote_jump, long_drop].map(settings => {
    design = link.read(settings)
    code = copied_code(design).lines().filter(line => not line.trim().starts_with("//"))
    game_window(design, code.join("\n"), 70)
  }) else panic("there are two designs")

  jump == List.filled_by(9, i => 53 + i) and not drop.has(no_jump)
}

// Any design at all, but with a ledge that the hero can jump to, and a gap that it may well clear.
fn drawn_design(seed: Int) -> Design {
  var rng = random.new(seed), design = Design()
  for setting in Setting.all {
    design.set(setting, setting.low + rng.below(setting.high - setting.low + 1))
  }

  if rng.below(2) == 0 { design.set(:top_fall_speed, off) }
  if rng.below(2) == 0 { design.set(:coyote, 0) }
  design.set_order(Order.all[rng.below(Order.all.size)])
  design.set_corrected(rng.below(2) == 0)
  design.set(:ledge, design.height - rng.below(design.height + 600))
  design.set(:gap, 50 + rng.below(min(1950, design.run_speed * design.duration / 100)))
  design
}

fn designs() -> List<Design> {
  [link.read(coyote_jump), link.read(long_drop)] + List.filled_by(150, seed => drawn_design(seed))
}

fn main() -> u8 {
  var failures = designs().count(design => not agrees(design))
  if not plain_box_test_differs() {
    Log.line("a plain box test doesn't give the windows that it's known to")
    failures += 1
  }

  if failures == 0 { 0 } else { 1 }
}
