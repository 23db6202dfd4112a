# Tune the Jump

Tune the Jump is a calculator for a platform game's jump. You say how high and how long the jump should
be, and the page gives you gravity and launch speed. A game moves its hero in whole frames, so the
textbook's constants miss what you asked for. The page shows by how much, corrects them, and counts the
frames on which a jump clears a gap.

It's a web page with no server, written in Stet.

    stet run --watch    # serves it at http://127.0.0.1:8080, with Node 22.15 or later
    stet prove --thorough && stet test --thorough --scripts
    stet release        # writes the site to site/dist

## An example

Say that your hero should jump 3 tiles high, land after 0.8 seconds, and cross a 4-tile gap to a ledge
that's 1 tile up. Serve the page, and open this address:

    http://127.0.0.1:8080/?jump=height~3~duration~0.8~gap~4~ledge~1

The page starts with the textbook's constants, which fall short. Press **Corrected** to mend that.

|                               | Textbook              | Corrected          |
|-------------------------------|-----------------------|--------------------|
| Launch speed, tiles/s         | 13.090                | 13.333             |
| Gravity rising, tiles/s²      | 28.559                | 28.559             |
| Gravity falling, tiles/s²     | 51.406                | 53.913             |
| Gravity once let go, tiles/s² | 112.834               | 100.525            |
| A held jump really goes       | 2.89 tiles, 48 frames | 3 tiles, 48 frames |

The verdict under the picture now reads "Cleared by a held jump on frames 34 to 49". Those 16 frames are
the *takeoff window*: a player who presses on any of them, and holds the button, gets across.

Under **Take it to your game,** press **Copy code,** and paste it into jump.js. It has the constants in
pixels, such as `LAUNCH_SPEED = 213.328` for 16-pixel tiles, and a function `step`. Your game calls that
60 times a second, and says whether a jump begins and whether the button is down. To try it, add these
lines:

```js
const hero = { x: 0, y: 0, vy: 0 };
let frames = 0, peak = 0;
do {
  step(hero, frames == 0, true);
  frames += 1;
  peak = Math.max(peak, -hero.y / 16);
} while (hero.y < 0);
console.log(`${peak.toFixed(2)} tiles high, ${frames} frames`);
```

Then `node jump.js` prints `3.00 tiles high, 48 frames`. In a real game, your collisions go where the
comment in `step` says. The code also comes in Python, GDScript and C#.

## What else you can do

- Start from a preset, or drag the far ledge in the picture.
- Pick a frame to replay its jump. The held and the tapped jump each have a *strip*, with a cell for
  each takeoff frame. Or press **Try it yourself,** and jump with Space or a finger.
- Set the **Wanted window,** and lay out your levels from the *reach table*, which gives the widest gap
  for each ledge height. If the held jump lacks that window, take one of the *offers* under the verdict.
- Bookmark or share the page's address, which holds the design.

## The rules

### The constants

- **The correction keeps the rising gravity,** and tunes the other three constants. The held jump then
  passes your height by less than 0.003 tiles, and lands on the frame that's nearest to your time.
- **It lands on time by changing the falling gravity.** With corrected constants, the page divides
  falling by rising gravity, and rounds to two decimals, halves up. If that isn't your Faster fall, it
  gives both figures.
- **Letting go multiplies gravity by 10 at most,** and the page says when a tap can't be as low as you
  asked. At a Tap height of 100%, letting go leaves gravity as it is in both sets of constants, so every
  press gives the same jump.

### The top fall speed

- **It's 5 to 60 tiles/s, or off.** It's off by default and in every preset, and then it's in no number
  and no code. To turn it off, type "off", empty its field or slide it past 60.
- **The hero never falls faster than the speed that's printed with the constants,** on the page or in
  the copied code. On each step gravity changes the speed, a faster fall is cut back, and the update
  order then moves the hero by the new speed, the old one or their average. The textbook's four
  constants and the ideal arcs take no notice of it.
- **The correction keeps your speed if any falling gravity lands on time with it,** with a margin of
  0.001 tiles. Otherwise it takes the lowest speed that will do, even past 60. A note then gives both
  speeds and the margin, and suggests a longer or a lower jump. It suggests a smaller Faster fall first,
  just when Faster fall 1 would keep your speed.

### Clearing the gap

- **A gap is judged from the stepped positions,** never from the ideal arc. They're worked out in whole
  numbers from the very constants that the page prints, and the copied code follows them frame for frame.
- **The takeoff window is the exact number of frames on which a press clears the gap.** The hero starts
  its run-up on frame 0 at full speed, and has one jump. Falling two tiles below the lower ledge fails.
  A jump that comes back down on the near ledge is too early, even in the step that leaves it.
- **The hero is a box.** It can take off while any of its width is over the near ledge, and it lands if
  any of its width comes down on the far one. Just touching an edge isn't being over it. SPEC.md's "full
  width" could also mean that all of it has to land, so a checkbox asks for that. A hero that runs over a
  crack without leaving the ground is across either way.
- **The hero drops on the step after the one that takes it off the ledge,** which is a frame later than
  a plain box test would have it. So the copied code says to look for ground at the x from before the
  step. The first step of the drop is the first of coyote time, or too late for a jump if there's none.
- **Hitting the side is never a landing,** even on the way up. Nor is passing the ledge's edge and its
  top in the same step, since engines disagree about that. The page calls it clipping the corner.
- **A landing takes two frames at or above the ledge's top,** so a 3-tile jump may not get onto a 3-tile
  ledge. The page calls a ledge too high at any gap width just when no takeoff lands on it, even in part,
  and a held jump from the ground has one such frame or none, with the selected constants. It says which.

### The reach table and the offers

- **A gap has the window** when at least as many takeoffs clear it as the Wanted window has frames,
  rounded up. That setting never changes a constant, a strip, the picked takeoff or the verdict.
- **The table agrees with the strips.** It has a row for each whole ledge height from Jump height,
  rounded up, down to −6, and a marked one for the present ledge. A cell is the widest gap, in tenths
  from 0.5 to 20, that the hero crosses with no jump, that has the window for a tap or a held jump, or
  that any held takeoff clears.
- **If a narrower gap fails, a cell gives the unbroken stretch** that ends at the widest, as in "1 to
  4.7" or "exactly 3.9". The narrowest gap alone reads "0.5", and a dash means that no gap will do. A 20
  reads "20+", in the copy too, and a line under the table then explains it.
- **Picking a cell** sets the ledge and the widest gap, and shows that column's jump. No jump keeps the
  one that's shown.
- **When the held jump lacks the window,** the page gives both counts, even if the gap needs no jump. It
  offers the nearest Gap width and Ledge height, in tenths, and the nearest Coyote time that would each
  give it the window alone. A tie goes to the smaller value, and an offer gives just the frames that it
  names. A setting with no such value is left out, and if all three are, the page says so.
- **Old figures are never shown.** The table and the offers follow a moment after a change, and until
  then they can't be read, picked or copied.

### Links, presets and Back

- **A link holds every setting,** and one that it leaves out has its default.
- **A damaged link says so.** That's one with an unknown word, or with a value that's missing, unreadable
  or out of limits. The notice names each such setting, which keeps its default, and stays until it's
  dismissed or the design changes. A link that the page wrote is never called damaged.
- **A preset sets its own frame rate,** which is 60, or 30 for Retro. It leaves alone the Wanted window,
  the tile size, the update order, the choice of constants and whether the whole hero must land.
- **Back returns to a design** that a preset, a picked cell or an offer replaced. The design doesn't
  include which jump is shown.

### On the screen

- **Try it yourself and Replay show every frame** on a screen that refreshes evenly at the Frame rate or
  faster, even if the browser rounds its times to a millisecond. At a whole multiple of the Frame rate,
  up to 500 Hz, each frame lasts equally many refreshes.
- **A drag changes a setting only if it moves in that direction.** Gap width and Ledge height each have
  the value that they began with while the pointer is less than 0.05 tiles from where it began, across
  for one and up or down for the other. Further out, they go by tenths.
- **What you point at stays put.** The picture holds still as the ledge moves, so the verdict and its
  notes are below it. A picked cell stays where it was, whatever comes or goes above it.
- **The offers fit any screen from 320 pixels up,** with a line each on a narrow one.

## Limits

- The takeoff window is for this run-up and a fixed time step, and ties with an edge are decided exactly,
  but aren't marked. A player who starts elsewhere, or floats that round a tie the other way, can gain or
  lose a frame at each tie. So a line by the strips warns of a few frames at the window's ends.
- **Keep the hero's vertical speed in a 64-bit float,** as a comment in the GDScript and the C# says.
  The code treats a speed under a millionth as zero, and the 32-bit floats in many engines' vectors can
  be off by more. In those, a textbook jump of 3 tiles, 0.75 s and a 4× fall strays by 0.28 tiles.
- The GDScript and the C# have never been compiled.
- Frame rate is rounded to a whole number, so 59.94 becomes 60.
- The game and the replay keep their speed, so they skip frames on a screen that's slower than the Frame
  rate, and when the browser misses a refresh.
- Links don't keep the code's language or its y direction.
- A link that's cut after a whole word or a usable number passes for a short one, though one that ends
  in `~` is called damaged.
- A picked cell can move in a window that's taller than the page.
- On a phone, a scroll that starts on a slider can change that setting.
- High-contrast themes blank the strips. The counts and the verdict can still be read.
- Stet's pages are experimental, and this one has only been tried in Chromium.

## What's proved

These points hold for every design, so long as no number overflows. The files are in site/src/rules.

**The settings** (design.stet, run.stet, tuning.stet)
- No field, drag or link can put a setting outside its limits, and setting one thing changes no other.
  A drag of less than 0.05 tiles in a setting's direction leaves it as it began.
- The jump's times become the nearest whole number of frames, a tap lasts at least one, and the wanted
  window is rounded up. A run has exactly the design's lengths and speed.
- The wanted window changes nothing that the strips and the verdict are worked out from. The gap, the
  ledge and coyote time change no constant.

**The constants** (ideal.stet, tuning.stet, accuracy.stet)
- The textbook's launch speed and its rising and falling gravity are those of the smooth jump that you
  asked for, to the nearest thousandth.
- The corrected held jump has your height and your time, as the rule above says, with the textbook's
  rising gravity. The corrected tap passes its own height, and is never higher than a held jump.
- No slower launch would reach your height with 0.001 tiles to spare, and no gentler fall would land on
  time with that margin. Letting go of a tap under 100% multiplies gravity by 1 to 10, and by as much as
  leaves the tap that margin.
- The textbook keeps your Top fall speed, and the correction never lowers it or turns it on or off. It
  raises it only when the rule above says, and as little as its launch and rising gravity allow.
- At a Tap height of 100%, every press has the held jump's heights on level ground.
- A changed fall is reported as the rule above says. A jump that's called "as you asked" does reach your
  height and land on time, though the proof doesn't rule out its going too high.

**A run** (motion.stet, course.stet, run.stet, takeoffs.stet)
- Each update order moves the hero as its name says, under the right gravity, with nothing rounded. A
  fall is cut back just when it would pass the printed top fall speed, and is never faster.
- The hero stands until all of its width is off the near ledge, and then falls, in its coyote time too.
  Nothing lifts it but its one jump.
- Each step is judged from its stepped positions, as the rules above say. A hero whose feet are below the
  top at either end of the step that passes the far edge never lands.
- Every attempt ends, with one outcome, and never in midair. Until then the hero is never inside a ledge
  or the pit's floor. One that clears the gap ends by coming down on the far ledge.

**The window** (takeoffs.stet, turn.stet, verdict.stet)
- A strip gives each takeoff the outcome of playing from frame 0, and the window and the verdict's ranges
  are exactly those that clear the gap. The playable game moves its hero by the same step.
- Every frame on the near ledge or in coyote time is tried, unless a hero that doesn't jump has already
  ended its run.
- A ledge is called too high just when the rule above says. No held jump then lands on it at any gap
  width. Nor does a tap, unless falling or letting go has less gravity than rising.

**The reach table and the offers** (tally.stet, takeoffs.stet, reach.stet, offers.stet)
- They use a shortcut, which gives the same answers as playing every takeoff, or running with no jump.
- The rows are those given above. Every gap in a cell's stretch does what its column says. No wider one
  does, nor the next narrower one, and a cell is a dash only if none does.
- An offer has the window and the frames that it names, and is the nearest value that does, or the
  smaller of two. A setting is left out only if no value works.
- That covers gaps and offered ledges in whole tenths, within the settings' limits. A value in between
  can work too, such as a gap of 9.23 where 9.2 is offered.

## What's only tested

- **That no number overflows** is tested on generated designs, and at the settings' limits.
- **The rest of the constants' rules** are tested. Those are the ideal curves, the textbook's gravity for
  letting go, that Top fall speed changes none of the textbook's four, and that a corrected tap is within 0.003
  tiles of its height unless it has the hardest release. So is that the two strips match at 100%.
- **The rest of the notes** are tested: that every corrected jump is called "as you asked", a tap's limit,
  a raised top fall speed and its advice, and that a ledge is too high for a tap with a gentle fall.
- **Reading what's typed, dragged or linked** is tested, and so are Back and finding a link's damage.
- **All that the page shows and does** is tested, including that it hands the rules the right design,
  constants and press. Tests read back its figures and drawings, play the game, and measure its layout
  on phones. The game's pace is tried at every frame rate, on made-up screens.
- **The copied code** is run in JavaScript and Python, and compared with the page on every frame of a jump
  and a fall, by test/snippets.stet. That also shows that a 32-bit height does no harm. The GDScript and
  the C# are only compared with those as text.
- **A game that follows the code's comments** has the page's held window on 152 designs, in
  test/collisions.stet. Like the page, it ends a run at the far ledge's side or corner.

The strips' colors were only looked at, and speed was only measured by hand. On the slowest design, the
table and the offers take under 0.1 s, after the sliders have rested for 0.2 s.

## The code

The page is in site/src. rules/ has the arithmetic and its claims, and no state. The files beside it have
the state, and views/ draws it.

| Subject | Files |
|-|-|
| The settings, and a design as a link | rules/design, link and presets |
| The constants | rules/ideal and tuning, whose claims use the words in goals |
| A step, a run and the takeoff window | rules/motion, course, run, turn and takeoffs |
| The reach table and the offers | rules/tally, reach and offers, with their state in survey |
| What's said of the constants, the gap and one attempt | rules/accuracy, verdict and commentary |
| Printed numbers, and the code to copy | rules/wording and snippet |
| The design that's being edited | workbench |
| The address, Back, and a damaged link's notice | address, history and link_notice |
| Playing and replaying | game, replay and pace |
| Whether the screen is narrow | viewport |

A file's tests are beside it, in a .tests file of the same name, and app.tests has those of the whole
page. Their shared helpers are in steps.tests and rules/samples.tests. The scripts in test/ run the copied
code.

Some things are said twice on purpose, so don't merge them with the code that they check. rules/flight.stet
defines a jump for the claims, and rules/crossing.stet is the formula that both the strips and the shortcut
are proved to follow. The same goes for the other spec functions, `model_clears` in rules/takeoffs.tests,
and the game in test/collisions.stet.

rules/proofs/ has the lemmas. Those behind the correction rely on the limits of the height, the time, the
faster fall and the frame rate, so widening one of those may need new bounds.

The page uses Stet's look, data table, code view, tabs, toasts, tooltips and icons. It leaves out
extra/zoomable and extra/gestures, because the picture fits itself to the jump and a press on it is the
jump button. It leaves out widgets/shortcuts, because a jump needs the key's release as well as its
press, and extra/undo, because Back undoes a preset, a picked cell and an offer. The reach table leaves
out the data table's grid, because its cells are buttons and not values to edit, and its clipboard_text,
because that puts quotes round plain figures such as -2.
