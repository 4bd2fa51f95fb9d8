# Reviews

## 2027-01-08, of commit 9784352

Three bugs, none of them in the rules of the belts or in the clocks' counts. Each was seen in the released site, in Chromium, with mouse or simulated touch.

### Bugs, worst first

**1. A second tab wipes out a depot's best, by playing the depot as it used to be.**

- Input: in tab 1, build `I>S>A` with two boxes, labels on top, 3 seconds apart, and truck A from 0 to 180. Play it, and stay on the report (1,075 points). In tab 2, edit that depot to have six boxes, play it, and go to the menu, which shows a best of 1,420. Back in tab 1, press "Try again", and let the shift end.
- Right answer: the best is still 1,420. The saved depot hasn't changed since that was earned, and README.md lets only a better result, or one on a changed depot, replace a best.
- What it did: tab 1 played the old two-box depot, without saying so, and saved that result over the best. The depot still has six boxes, the menu shows no best for it, and the 1,420 is gone from the browser's storage.

**2. A double click on "A copy of…" lays a belt on the new copy, and breaks it.**

- Input: at 1280 by 800, press "Build a depot", and double-click the middle of "A copy of Peak season". A double tap at 667 by 331 does the same, on another tile.
- Right answer: an exact copy that's "Ready to play", as one click gives. The player never aimed at the floor.
- What it did: the second click landed on the floor that had just appeared. The bottom row, `^<<<<6<<<<<<<`, was saved as `^<<><6<<<<<<<`. The builder opened with "A box would be sent straight back the way that it came. No box can reach the striped tiles." Undo mends it, until the page is reloaded.

**3. On a small sideways phone, the replay can't be seen.**

- Input: finish Peak season on a touch screen of 568 by 260, which is one of README.md's eight sideways phones. Choose a box whose title and summary both wrap, such as "Box 1: a wedding cake", with "27 meters · 1 tumble · 1 turn · 1 failed scan". Each of four plays had such a box.
- Right answer: a picture in which the journey can be followed. SPEC.md has the report replay one, and the owner has settled that the game must be playable on a phone that's on its side.
- What it did: the picture was 7 pixels high, and under the replay's bar, so only the subtitles played. With a title of one line it can be 39 pixels high. At 568 by 320, the wedding cake's is 67.

### For the owner to decide

These look deliberate, or README.md names them. Each was tried, and could hurt a player.

- **A clock can say "0 boxes" while boxes need that truck.** With one truck, four boxes and `I>>>>>>>>>>>>>SA`, it says so at 8 seconds, with three on the belts. The ticket counts every box, and SPEC.md says that only a scan reveals a truck. This is the question at the top of README.md, which also covers the report's "?".
- **A depot can pass the check and be won only by guessing.** Here the only diverter comes before both scanners, so a box is sent to a bay before its truck is known. Untouched, it lost four of eight boxes as "Wrong truck". Should rule 6 ask for a way to each truck after the scan?

  ```
  I>1S>A
    v
    >S>B
  ```

- **A depot can pass the check and leave no time to win.** `I>S>A`, with 24 boxes 3 seconds apart and truck A from 139 to 140, loads two of them. Someone who's sent its link gets no warning.
- **Trying out a change costs the best for good.** Earn a best, make one box fragile, play that to the end, and press Undo. The depot is as it was, and has no best.
- **At 480 by 320 the report scrolls sideways,** by 11 pixels. README.md says that it fits across a phone either way up, but names none that small.
- **Saved depots that can't be read vanish without a word.** With the saved text cut short by hand, the menu lists none. The text is set aside at the next save, but a player can't get at it.

### Tried, with nothing found

- Counts and trucks: three shifts and the largest depot under random flips. The clocks agreed with the advice about each box in 362 comparisons, and so did the report's letters. Each replay's last subtitle matched its row. "?" sorts last both ways, and a report of 24 boxes has them all.
- Screens: the six shifts and four built depots, paused, at 26 sizes, with mouse and touch. Each diverter, number, control and clock could be reached. The report was measured at 29 sizes.
- The builder: dragging off the floor, undo and redo, a press that changes nothing, and numbers such as `25`, `1e1`, `007` and `5.0`.
- Links: names with emoji, markup, control characters, only spaces, or 100,000 letters came back exactly after Keep, Share and Keep again.
- Keys: Space and the digits do nothing behind "How to play", and Space on a diverter only pauses.
- The check, the queues and the replay were read for a way to crash or lock the belts.

No other browser, real phone, screen reader or sound was tried.

### What's called proved

Seven slips were made in a scratch copy. `stet prove` caught one, a link that saves its depot. It passed these six, and README.md now says that each job is only tested. The tests weren't run on them.

- A built shift that ignores the number of fragile boxes.
- Truck C left out of the trucks that have bays, which the claims on a best share with the code.
- Delete removing a different depot.
- An edit removing its depot, with no question asked.
- A shift's result being saved in place of all the other bests.
- A replay flipping the wrong diverters.
