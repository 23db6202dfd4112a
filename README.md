# Tune the Jump

A calculator for a platform game's jump. Say how high and how long it should be, and the page gives
you gravity and launch speed, shows the positions that your game loop really produces over the ideal
arc, and checks them against a gap, frame by frame.

It's a web page with no server, written in Stet. Stet's pages are experimental, and this one has only
been tried in Chromium.

    stet run --watch    # serves it at http://127.0.0.1:8080, with Node 22.15 or later
    stet prove --thorough && stet test --thorough --scripts
    stet release        # writes the site to site/dist

## Using it

1. Set the jump, the hero, the gap and your game loop, or start from a preset. The far ledge can be
   dragged.
2. Switch from **Textbook** to **Corrected** constants to make the stepped jump meet your numbers.
3. Read the takeoff window for a held and a tapped jump. Each cell of a strip is one frame. Pick one
   to see it and replay it, or press **Try it yourself** and jump with Space or a finger.
4. Set the **Wanted window,** and lay out your levels from the reach table. Pick a figure to try it.
   If the held jump lacks the window, take one of the changes that are offered under the verdict.
5. Copy the code in JavaScript, Python, GDScript or C#. The design is kept in the page's address, so
   it can be bookmarked or shared. The browser's Back button returns to a design that a preset, a
   picked cell or an offer replaced.

## The rules

- **A gap is judged from the stepped positions,** never from the ideal arc. They're worked out in
  whole numbers from the very constants that the page prints, so nothing is rounded on the way.
- **The hero is a box.** It can take off while any of its width is over the near ledge, and it lands
  if any of its width comes down on the far one. Just touching an edge isn't being over it. "The
  character's full width" could also mean that all of it has to land, so a checkbox asks for that. A
  hero that runs over a crack without leaving the ground is across either way.
- **Hitting the side is never a landing,** even on the way up, when some games would let the hero
  slide up the wall. Nor is passing the ledge's edge and its top in the same step, since engines
  disagree about that. The page calls it clipping the corner.
- **A landing takes two frames at or above the ledge's top,** so a 3-tile jump may not get onto a
  3-tile ledge, even corrected. If no takeoff lands, and a held jump from the ground has one such frame
  or none with the selected constants, the page says so, and that the ledge is too high at any gap
  width. It never says that of a ledge that a takeoff lands on, even with part of the hero.
- **The takeoff window is the exact number of frames on which a press clears the gap.** The hero starts
  its run-up on frame 0 at full speed, and has one jump. A jump that comes back down on the near ledge
  fails, and so does falling two tiles below the lower ledge. The hero drops on the step after the one
  that takes it off the ledge, and coyote time counts from its first frame off it. A step that leaves
  the near ledge and comes down past its top is too early, like any that comes back down on it.
- **The copied code says how to drop off a ledge as the page does,** since a plain box test drops the
  hero a frame sooner. Look for ground at the x from before the step. The first step of the drop is
  then the first of coyote time, or too late for a jump if there's none.
- **Ties with an edge are decided exactly, and aren't marked.** A line by the strips says that the count
  is for this run-up, and that a real game can gain or lose a few frames at the window's ends.
- **At a Tap height of 100%, every press gives the same jump,** however short it is. Gravity once let go
  equals rising gravity, textbook or corrected, however long the tap.
- **The correction** keeps the rising gravity, and tunes the other three constants. The held jump then
  passes your height by less than 0.003 tiles, and lands on the frame that's nearest to your duration.
  Letting go multiplies gravity by 10 at most, and the page says when a tap can't be as low as you
  asked.
- **The correction lands on time by changing only the falling gravity,** and owns up to it. With
  corrected constants, the page divides falling by rising gravity, and rounds to two decimals, halves
  up. If that isn't the Faster fall setting, it gives both figures. The one exception is a Top fall
  speed that's too low, as below.
- **The hero never falls faster than the top fall speed that's printed with the constants.** On each
  step gravity changes the speed, a faster fall is cut back to that one, and the update order then
  moves the hero by the new speed, the old one or their average. That goes for every fall, and for the
  copied code, which follows the page's path frame for frame. The textbook's four constants and the
  ideal arcs take no notice of it.
- **Top fall speed is 5 to 60 tiles/s, or off.** It's off by default, in every preset and in a link that
  leaves it out, and then it's in no number and no code. To turn it off, type "off", empty its field or
  slide it past 60.
- **The correction keeps your Top fall speed if any falling gravity lands on time with it,** with a
  margin of 0.001 tiles. If none does, the corrected constants have the lowest top fall speed with which
  one does, even past 60. A note then gives both speeds and the margin, and suggests a longer or a lower
  jump. It suggests a smaller Faster fall first, just when Faster fall 1 would keep your speed.
- **A preset sets its own frame rate,** which is 60, or 30 for Retro.
- **A damaged link says so.** That's one with a word that the page doesn't know, or with a setting whose
  value is missing, unreadable or out of limits. The notice names each such setting, which keeps its
  default, and stays until it's dismissed or the design changes. A setting that's left out is no
  damage, and a link that the page wrote is never called damaged. So a link that's cut after a whole
  word or a usable number passes for a short one, but one that ends in `~` is damaged.
- **A gap has the window** when at least as many takeoffs clear it as the Wanted window has frames,
  rounded up. That setting never changes a constant, a strip, the takeoff that's picked or the verdict.
  Links keep it, and presets leave it alone.
- **The reach table agrees with the strips.** It has a row for each whole ledge height from Jump height,
  rounded up, down to −6, and a marked one for the present ledge. A cell is the widest gap, in tenths
  from 0.5 to 20, that the hero crosses with no jump, that has the window for a tap or a held jump, or
  that any held takeoff clears. If a narrower gap fails, it's the unbroken stretch that ends there, as
  in "1 to 4.7" or "exactly 3.9". Nothing is narrower than 0.5, so that alone reads "0.5". A 20 reads
  "20+", in the copy too, and a line under the table explains that when it's there. A dash means that
  no gap will do.
- **Picking a cell** sets the ledge and the widest gap, and shows that column's jump. No jump keeps the
  one that's shown. Back restores the design, which doesn't include which jump is shown. The cell
  stays where it was on the screen, whatever comes or goes above it, if the page can scroll.
- **When the held jump lacks the window,** the page gives both counts, even if the gap needs no jump. It
  offers the nearest Gap width and Ledge height, in tenths, and the nearest Coyote time that would each
  give it the window alone. A tie goes to the smaller value, and an offer gives just the frames that it
  names. A setting with no such value is left out, and if all three are, the page says so.
  The offers fit any screen from 320 pixels up, with a line each on a narrow one.
- **Old figures are never shown.** The table and the offers follow a moment after a change, and until
  then they can't be read, picked or copied.
- **Try it yourself and Replay show every frame** on a screen that refreshes evenly at the Frame rate or
  faster, even if the browser rounds its times to a millisecond. At a whole multiple of the Frame rate,
  up to 500 Hz, each frame lasts equally many refreshes. The game keeps its speed, so a slower screen
  still skips frames, and so does a browser that misses a refresh.
- **A drag changes a setting only if it moves in that direction.** Gap width and Ledge height each have
  the value that they began with whenever the pointer is less than 0.05 tiles from where it began,
  across for one and up or down for the other. Further out, they go by tenths.
- **The picture stays put** as the ledge moves, so the verdict and all that comes and goes with it are
  below the picture.

The count is for this run-up and a fixed time step. A player who starts from somewhere else, or a game
whose floats round an exact tie with a ledge the other way, can gain or lose a frame at each tie. A tie
at the top of the jump is only safe if you **keep the hero's vertical speed in a 64-bit float,** as a
comment in the GDScript and the C# says. The page's code treats a speed under a millionth as zero, and
the 32-bit floats in many engines' vectors can be off by more than that. In those, a textbook jump of
3 tiles, 0.75 s and a 4× fall strays 0.28 tiles from the page's path.

## Limits

- Frame rate is rounded to a whole number, so 59.94 becomes 60.
- Links don't keep the code's language or its y direction.
- A picked cell can move in a window that's taller than the page.
- On a phone, a scroll that starts on a slider can change that setting.
- High-contrast themes blank the strips. The counts and the verdict can still be read.

## What's proved

These hold for every design, on calls that finish without overflowing. That no design overflows is only
tested, on generated designs and at the limits of the settings. They're about the arithmetic, so what
the page prints and draws, and the copied code, are only tested. The files are in site/src/rules.

**The settings**
- No field, drag or link can put a setting outside its limits, and setting one thing changes no other.
  The jump's times become the nearest whole number of frames, and a tap lasts at least one. The wanted
  window is rounded up (design.stet).
- A drag of less than 0.05 tiles in a setting's direction leaves it as it began (design.stet). Turning
  the pointer's pixels into tiles is only tested, and so is going by tenths further out.
- The wanted window changes no constant, and nothing that the strips and the verdict are worked out
  from. The gap, the ledge and coyote time change no constant (tuning.stet, run.stet).
- The run-up, the gap, the ledge, the hero's width and its speed are exactly those of the design
  (run.stet).

**The constants**
- The textbook's launch speed and its rising and falling gravity are, to the nearest thousandth, those
  of a smooth jump with the height, the time and the faster fall that were asked for (ideal.stet).
- The corrected held jump passes that height by less than 0.003 tiles, and lands on just the frame
  that's nearest to that time. The corrected tap passes its own height, and is never higher than a held
  jump (tuning.stet).
- The correction keeps the rising gravity. No slower launch would reach your height, and no gentler
  fall would land on time. For a tap under 100%, letting go multiplies gravity by 1 to 10, and by as
  much as still lets the tap reach its height (tuning.stet).
- The textbook keeps your Top fall speed, and neither set of constants has one while it's off. The
  correction never lowers it. It raises it only if no falling gravity would land on time, and then as
  little as it can (tuning.stet). That's for the same launch and rising gravity, so a smaller Faster
  fall may let you keep your speed.
- In the last two points, a jump only counts as reaching a height or landing if it has 0.001 tiles to
  spare. So a Top fall speed that only just lands on time can still be raised.
- At 100%, gravity once let go equals rising gravity in both sets of constants, and every press has the
  held jump's height on every frame of a jump on level ground (tuning.stet). That the two strips then
  match is only tested.
- A jump that's called "as you asked" does reach your height, and lands on that frame (report.stet).
  The proof doesn't rule out its going too high. That every corrected jump is called so is only tested.
- A changed fall is reported just when the constants are corrected and falling over rising gravity
  doesn't round to your Faster fall. The figure is that rounded ratio (report.stet).

**A run**
- Each update order moves the hero by the speed that its name says, under the gravity for rising,
  letting go or falling, with nothing rounded. A speed becomes the top fall speed just when gravity
  would take it past that (motion.stet).
- The hero never falls faster than the constants' top fall speed, going by its speed or by its positions
  (run.stet, takeoffs.stet). With corrected constants, that can be higher than the one you set.
- The hero stands until all of its width is off the near ledge, and then falls, in its coyote time too.
  Its one jump starts from wherever it has got to, and nothing else lifts it (run.stet).
- Each step is judged as the rules above say: it lands, lands partly on, is too early, hits the side,
  clips the corner, falls in or goes on. If the hero's feet are below the top at either end of the step
  that passes the far edge, the run ends and it's never a landing. No run ends in midair (course.stet).
- Every frame is judged that way from its stepped positions. Every attempt ends, with one outcome,
  and until then the hero is never inside a ledge or the pit's floor. One that clears the gap ends by
  coming down on the far ledge (run.stet, takeoffs.stet).

**The window**
- Each takeoff's outcome is what playing the game from frame 0 gives, and the window is exactly those
  that clear the gap. The playable game moves its hero by the same step (takeoffs.stet, turn.stet).
- Every frame is tried until the hero's back leaves the near ledge, and then one for each frame of
  coyote time. A strip stops sooner only if a hero that doesn't jump has already landed on the far
  ledge, hit it or fallen in (takeoffs.stet).
- A strip gives each frame its own outcome, and the verdict's ranges of frames are exactly the window
  (report.stet).
- A ledge is called too high just when no takeoff lands on it, even in part, and the held jump has fewer
  than two frames at or above its top (report.stet). No held jump then lands on it at any gap width.
  Nor does a tap, unless falling or letting go has less gravity than rising (takeoffs.stet). The
  correction can make the fall that gentle, and those taps are only tested.

**The reach table and the offers**
- They count takeoffs by a shortcut, which gives the same count as playing every one, and the same
  answer for a hero that doesn't jump (tally.stet, takeoffs.stet).
- Every gap in a cell's stretch does what its column says. No wider one does, nor the next narrower
  one, and a cell is a dash only if none does. The rows are for just the heights in the rules above,
  highest first (reach.stet).
- An offer has the window, and just the frames that it names. No nearer value has the window, nor a
  smaller one that's as near. A setting is left out only if no value works (offers.stet).
- The last two points only cover gaps and offered ledges in whole tenths of a tile, within the settings'
  limits. A value in between can work too, such as a gap of 9.23 where 9.2 is offered.

## What's only tested

- The textbook's gravity for letting go of a tap under 100%, and the ideal curves that are drawn.
- That a corrected tap is within 0.003 tiles of its height unless it has the hardest release.
- That Top fall speed changes none of the textbook's four constants, and that with it off the figures
  and the code are what they were before there was such a setting.
- When the note about a raised top fall speed suggests a smaller Faster fall.
- Reading what's typed, and that a link or Back gives back the design that it was made from.
- Finding the damage in a link. That the page's own links have none is tested for every value of each
  setting, and on generated designs, whose links are also cut at every length.
- All that the page shows and does, including that it hands the rules the right design, constants and
  press, and turns their ticks back into tiles. Page tests read back its figures, tables and drawings,
  compare its strips with the rules for each preset, and play the game. The window is also compared
  with a plain model, and the hero is checked to be in the picture, on generated designs.
- The wording of the reach table's cells, its drawing and its copy, when the offers are shown, what
  picking a cell or an offer does, and that old figures are never shown.
- The pace of the game and the replay, at every frame rate, on made-up screens with rounded times.
- That the picture and a picked cell stay put, and that it all fits a phone. The strips' colors were
  only looked at, and speed was only measured by hand. On the slowest design, the table and the offers
  take under 0.1 s, after the sliders have rested for 0.2 s.
- The JavaScript and Python code, which test/snippets.stet runs with both sets of constants, and
  compares with the page on every frame of a jump and of a fall off the ledge, with and without a top
  fall speed. It also runs the JavaScript with a 32-bit height, which does no harm, and a 32-bit speed,
  which does. The GDScript and C# are compared with those as text, but have never been compiled.
- That a game which follows the code's comments has the page's window for a held jump.
  test/collisions.stet builds one around the JavaScript, and plays 152 designs. Like the page, it ends a
  run at the far ledge's side or corner.

## The code

In site/src, rules/ has the arithmetic and its claims, and no state. workbench.stet, survey.stet,
replay.stet and game.stet have the state, and views/ draws it.

rules/flight.stet defines a jump a second time, for the claims to compare the code with, so don't merge
it with motion.stet. In the same way, rules/crossing.stet is the formula that both the strips and
tally.stet's shortcut are proved to follow. rules/proofs/ has the lemmas. Those behind the correction
rely on the limits of the height, the time, the faster fall and the frame rate, so widening one of those
may need new bounds.

The page uses Stet's look, data table, code view, tabs, toasts, tooltips and icons. It leaves out
extra/zoomable and extra/gestures, because the picture fits itself to the jump and a press on it is the
jump button. It leaves out widgets/shortcuts, because a jump needs the key's release as well as its
press, and extra/undo, because Back undoes a preset, a picked cell and an offer. The reach table leaves
out the data table's grid, because its cells are buttons and not values to edit, and its clipboard_text,
because that puts quotes round plain figures such as -2.
