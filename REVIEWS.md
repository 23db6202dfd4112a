# Reviews

## 2027-01-09, after the top fall speed

Two small bugs. No wrong window, reach figure or offer was found, and no lost design.

A design below is what follows `?jump=` in the page's address.

### What I tried

All of it was on the built page, in Chromium, unless it says otherwise.

- 1,420 random designs, a quarter of them at the settings' limits, against a separate model that was
  given the printed constants: both strips, the offers, the JavaScript's path, the correction's goals
  and, under 130 fps, a row of the reach table. They all agreed, and nothing panicked.
- 649 random edits, drags, picks, offers, presets, Backs and Forwards, with odd text in the fields.
  Every few steps the page was compared with a fresh load of its address, and always matched.
- 240 picks in windows from 320 × 640 to 2560 × 1440. The cell stayed put in all of them.
- Damaged links, a link cut at every length, copying the link and the code, playing with a top fall
  speed and coyote time, and a phone's width.
- In the model alone, 43,680 short corrected jumps, for a tap that lands on a ledge that's called too
  high. There was none.

I read the GDScript and the C#, but didn't compile them.

### Bugs

1. **A Top fall speed that does land on time is raised, and called "too slow at any gravity".**
   - Input: `height~1~duration~0.5~top_fall_speed~5~corrected`.
   - Right answer: 5.000, and no such note. README.md says that the correction keeps your Top fall speed
     if any falling gravity lands on time with it. The page's own JavaScript, with only TOP_FALL_SPEED
     put back to 80 (5 tiles/s), lands on frame 30, as asked.
   - What it did: it printed and copied 5.001, and said "You asked for 5, which is too slow at any
     gravity. To keep it, try a longer or a lower jump." The figure is barely off, but the developer is
     told to change a jump that works.
2. **In a window that's taller than the page, a picked cell moves from under the pointer.**
   - Input: `corrected`, in a window of 2160 × 3840 (a 4K screen on its side) or 2732 × 3072 (as when
     zoomed out). Pick At the limit in row 0.
   - Right answer: the cell stays where it was, as the ticket and README.md say.
   - What it did: the cell moved down 42 pixels, which is more than a row. It held still at 1440 × 2560
     and 3840 × 2160.

### For the owner to decide

1. **A low Top fall speed costs more than it has to, and the note doesn't name the cheapest way out.**
   This bears on README.md's open question. `top_fall_speed~9~corrected` gives 9.457 tiles/s and an
   18.84× fall, calls 9 "too slow at any gravity", and suggests a longer or a lower jump. But with Faster
   fall 1, the page gives the same 3 tiles in 48 frames, keeps 9.000, and has a 1.92× fall, which is
   close to the 1.8× that was wanted. So a different rising gravity does do it. Should the correction
   try that, or the note say "any falling gravity" and suggest a smaller Faster fall?
2. **A raised Top fall speed has no upper limit.** `height~10~duration~0.3~fall~4~top_fall_speed~60~corrected`
   gives 119.193, and says so. A game whose cap stops the hero passing through floors can't use that.
3. **The copied code drops off a ledge a frame before the page does, if collisions go where its comment
   says.** You chose the page's rule, but the code doesn't mention it, and test/snippets.stet's "fall off
   the ledge" has no ledge. With a plain box test at "Resolve collisions here", the ticket's
   `coyote~12~top_fall_speed~6~gap~6.7` clears on frames 53 to 61, where the page has 52 to 61. And
   `ledge~-6~gap~4`, which the page calls "no obstacle", isn't crossed without a jump.
4. **A link that's cut short can still open as another design with no notice,** as README.md says. Of
   the 188 ways to cut one link, 23 were silent. They all lost "corrected", which comes last, and so
   showed other constants than were sent. One also read Gap width 12.5 as 1.

## 2027-01-09, a second look

Three small bugs, all in playing, dragging or layout. Again no wrong constant, window or code was found.
The program hasn't changed since the review above, so its two bugs still stand.

### What I tried

I looked where that review didn't, on the built page in headless Chromium, unless it says otherwise.

- 396 random designs, at widths from 320 to 1366. I ran the Python, with y up or down and four tile
  sizes, against 26,333 rows of Frame by frame, held and tapped. I checked the correction's table and
  the note about a tap's limit against a separate model, and that the hero was in the picture. All agreed.
- The game and the replay, screen frame by screen frame, and playing by key and by finger.
- Picking cells along a strip, dragging the ledge by mouse and by finger, and clicking another control
  straight from a refused entry.
- A preset's Undo after further changes, Back after a reload or a visit to another page, and addresses
  with broken escapes, repeated settings, NaN or other parameters. No design was lost.
- A very slow design, at 240 fps with a 20-tile run-up and Top fall speed 5. A slider's step took 0.3 to
  0.5 s.
- In the model alone, 300,000 designs with both sets of constants. No tap stayed up longer than its held
  jump, or had two frames above a ledge where the held jump didn't.

Nobody has yet compiled the GDScript or the C#, or tried another browser.

### Bugs

1. **At 60 fps on a 60 Hz screen, Try it yourself stutters, and skips frames that a player has to press
   on.**
   - Input: `run_up~5.1~gap~5.7`, which is "Cleared by a held jump on frame 50". Play it, and hold Space
     from the first moment that the page shows frame 50 or later.
   - Right answer: it lands every time. The screen's frames came evenly, never 17.5 ms apart, so each
     should move the hero one frame, and each frame should have a moment in which to press.
   - What it did: in 19 of 120 turns the hero went straight from frame 49 to 51, so no press could have
     landed, and the page said "That's 1 frame late for a held jump". The default design stutters too.
     On one run-up it moved 1, 0, 2, 0, 1, 2, 0, 2, 0, 1… frames, and 13 of the 50 were skipped. Replay
     does it less often. This was on headless Chromium's 60 Hz clock, and not on a real monitor.
2. **Dragging the ledge sideways changes its height, if that's between two tenths.**
   - Input: `ledge~2.85~gap~3`, which is cleared on frames 40 to 44. Drag the grip straight left, to a
     gap of 2.5.
   - Right answer: Ledge height stays 2.85, as the pointer never went up or down, and README.md says
     that setting one thing changes no other. Typing 2.5 gives frames 36 to 40.
   - What it did: Ledge height became 2.9, and the page said "Not cleared" and "The ledge is too high for
     this jump at any gap width". A click on the grip that slips one pixel does the same, and likewise
     turns a Gap width of 5.65 into 5.7. No drag can bring back 2.85.
3. **Three offers don't fit the narrowest phones.**
   - Input: `gap~5.7~window~200`, on a screen that's 320 or 344 pixels wide.
   - Right answer: the page is no wider than the screen. README.md says that it all fits a phone.
   - What it did: "Coyote time 11" stuck out past the screen's edge, and made the page 354 pixels wide.
     It fits at 360.

### For the owner to decide

1. **On a phone, a scroll that starts on a slider changes that setting.** Swiping straight up from near
   the end of Jump height's slider scrolled the page, and turned 3 into 9.5. Chromium does that to a bare
   slider too, but here they're a third of the screen's width, and neither Back nor Undo restores the value.
2. **In a high-contrast theme, both strips and their key's colors are blank.** I saw it with Chromium's
   forced colors. The counts and the verdict can still be read.
3. **"y points down" isn't kept by a link or a bookmark, though Tile size beside it is.** A developer whose
   y points up gets y-down code on coming back, and only the box and a comment in the code say so.
4. **A cell can read "exactly 20+",** which the line under the table explains as "at least 20". A test
   expects it. See Held in row 9.1 of `height~10~duration~2~fall~4~run_speed~20~run_up~1~ledge~9.1`.
