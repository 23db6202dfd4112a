# Reviews

## 2027-01-09, after the top fall speed

Two small bugs. No wrong window, reach figure or offer was found, and no lost design.

A design below is what follows `?jump=` in the page's address.

### What I tried

All of it was on the built page, in Chromium, unless it says otherwise.

- 1,420 random designs, a quarter of them at the settings' limits, against a separate model that was
  given the printed constants: both strips, the offers, the JavaScript's path, the correction's goals
  and, under 130 fps, a row of the reach table. They all agreed, and nothing panicked.
- 649 random edits, drags, picks, offers, presets, Backs and Forwards, with odd text in the fields.
  Every few steps the page was compared with a fresh load of its address, and always matched.
- 240 picks in windows from 320 × 640 to 2560 × 1440. The cell stayed put in all of them.
- Damaged links, a link cut at every length, copying the link and the code, playing with a top fall
  speed and coyote time, and a phone's width.
- In the model alone, 43,680 short corrected jumps, for a tap that lands on a ledge that's called too
  high. There was none.

I read the GDScript and the C#, but didn't compile them.

### Bugs

1. **A Top fall speed that does land on time is raised, and called "too slow at any gravity".**
   - Input: `height~1~duration~0.5~top_fall_speed~5~corrected`.
   - Right answer: 5.000, and no such note. README.md says that the correction keeps your Top fall speed
     if any falling gravity lands on time with it. The page's own JavaScript, with only TOP_FALL_SPEED
     put back to 80 (5 tiles/s), lands on frame 30, as asked.
   - What it did: it printed and copied 5.001, and said "You asked for 5, which is too slow at any
     gravity. To keep it, try a longer or a lower jump." The figure is barely off, but the developer is
     told to change a jump that works.
2. **In a window that's taller than the page, a picked cell moves from under the pointer.**
   - Input: `corrected`, in a window of 2160 × 3840 (a 4K screen on its side) or 2732 × 3072 (as when
     zoomed out). Pick At the limit in row 0.
   - Right answer: the cell stays where it was, as the ticket and README.md say.
   - What it did: the cell moved down 42 pixels, which is more than a row. It held still at 1440 × 2560
     and 3840 × 2160.

### For the owner to decide

1. **A low Top fall speed costs more than it has to, and the note doesn't name the cheapest way out.**
   This bears on README.md's open question. `top_fall_speed~9~corrected` gives 9.457 tiles/s and an
   18.84× fall, calls 9 "too slow at any gravity", and suggests a longer or a lower jump. But with Faster
   fall 1, the page gives the same 3 tiles in 48 frames, keeps 9.000, and has a 1.92× fall, which is
   close to the 1.8× that was wanted. So a different rising gravity does do it. Should the correction
   try that, or the note say "any falling gravity" and suggest a smaller Faster fall?
2. **A raised Top fall speed has no upper limit.** `height~10~duration~0.3~fall~4~top_fall_speed~60~corrected`
   gives 119.193, and says so. A game whose cap stops the hero passing through floors can't use that.
3. **The copied code drops off a ledge a frame before the page does, if collisions go where its comment
   says.** You chose the page's rule, but the code doesn't mention it, and test/snippets.stet's "fall off
   the ledge" has no ledge. With a plain box test at "Resolve collisions here", the ticket's
   `coyote~12~top_fall_speed~6~gap~6.7` clears on frames 53 to 61, where the page has 52 to 61. And
   `ledge~-6~gap~4`, which the page calls "no obstacle", isn't crossed without a jump.
4. **A link that's cut short can still open as another design with no notice,** as README.md says. Of
   the 188 ways to cut one link, 23 were silent. They all lost "corrected", which comes last, and so
   showed other constants than were sent. One also read Gap width 12.5 as 1.
