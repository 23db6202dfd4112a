# Tune the Jump

A calculator for a platform game's jump. Say how high and how long it should be, and the page gives
you gravity and launch speed, shows the positions that your game loop really produces over the ideal
arc, and checks them against a gap, frame by frame.

It's a web page with no server, written in Stet. Stet's pages are experimental, and this one has only
been tried in Chromium.

    stet run --watch    # serves it at http://127.0.0.1:8080, with Node 22.15 or later
    stet prove --thorough && stet test --thorough --scripts
    stet release        # writes the site to site/dist

## Using it

1. Set the jump, the hero, the gap and your game loop, or start from a preset. The far ledge can be
   dragged.
2. Switch from **Textbook** to **Corrected** constants to make the stepped jump meet your numbers.
3. Read the takeoff window for a held and a tapped jump. Each cell of a strip is one frame. Pick one
   to see it and replay it, or press **Try it yourself** and jump with Space or a finger.
4. Copy the code in JavaScript, Python, GDScript or C#. The design is kept in the page's address, so
   it can be bookmarked or shared.

## The rules

- **A gap is judged from the stepped positions,** never from the ideal arc. They're worked out in
  whole numbers from the very constants that the page prints, so nothing is rounded on the way.
- **The hero is a box.** It can take off while any of its width is over the near ledge, and it lands
  if any of its width comes down on the far one. Just touching an edge isn't being over it. "The
  character's full width" could also mean that all of it has to land, so a checkbox asks for that.
- **Hitting the side is never a landing,** even on the way up, when some games would let the hero
  slide up the wall. Nor is passing the ledge's edge and its top in the same step, since engines
  disagree about that. The page calls it clipping the corner.
- **The takeoff window is the exact number of frames on which a press clears the gap.** The hero starts
  its run-up on frame 0 at full speed, and has one jump. A jump that comes back down on the near ledge
  fails, and so does falling two tiles below the lower ledge. The hero starts to fall after its first
  frame off the ledge, and coyote time counts from that frame.
- **The correction** keeps the rising gravity, and tunes the other three constants. The held jump then
  passes your height by less than 0.003 tiles, and lands on the frame that's nearest to your duration.
  Letting go multiplies gravity by 10 at most, and the page says when a tap can't be as low as you
  asked.

The count is for this run-up and a fixed time step. A player who starts from somewhere else, or a game
whose floats round an exact tie the other way, can gain or lose a frame.

## What's proved

These hold for every input, on calls that finish without overflowing.

- A step is a landing just when the hero comes down on the far ledge's top and the near ledge hasn't
  caught it first. A step that passes the far edge with the hero's feet below the top, before or after
  it, ends the run and is never a landing (rules/course.stet).
- Every frame of a run is judged by that rule from its stepped positions, and a run that has ended
  stays ended. The hero is off the near ledge only once all of its width is (rules/run.stet).
- Each takeoff's outcome is what playing the game from frame 0 gives. Every frame on which the hero can
  jump is tried, and the window is exactly those that clear the gap (rules/takeoffs.stet).
- Each update order moves the hero by the speed that its name says (rules/motion.stet).
- No field, drag or link can put a setting outside its limits (rules/design.stet).

## What's only tested

- The textbook formulas, the choice of gravity, and turning tiles and seconds into a course. They're
  checked against jumps that were worked by hand, and the window against a plain model on generated
  designs.
- That the correction meets its goals, on generated designs and at the limits of the settings.
- All that the page shows and does. Page tests read back its figures, tables and drawings, and play
  the game.
- The JavaScript and Python code, which test/snippets.stet runs and compares with the page on every
  frame. The GDScript and C# are made from the same parts, but have never been compiled.

## The code

In site/src, rules/ has the arithmetic and its claims, and no state. workbench.stet, replay.stet and
game.stet have the state, and views/ draws it.

The page uses Stet's look, data table, code view, tabs, toasts, tooltips and icons. It leaves out
extra/zoomable and extra/gestures, because the picture fits itself to the jump and a press on it is the
jump button. It leaves out widgets/shortcuts, because a jump needs the key's release as well as its
press, and extra/undo, because the one thing to undo is a preset, which a toast does.
