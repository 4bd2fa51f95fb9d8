# Reviews

## 2027-01-08, of commit 9784352

Three bugs, none of them in the rules of the belts or in the clocks' counts. Each was seen in the released site, in Chromium, with mouse or simulated touch.

### Bugs, worst first

**1. A second tab wipes out a depot's best, by playing the depot as it used to be.**

- Input: in tab 1, build `I>S>A` with two boxes, labels on top, 3 seconds apart, and truck A from 0 to 180. Play it, and stay on the report (1,075 points). In tab 2, edit that depot to have six boxes, play it, and go to the menu, which shows a best of 1,420. Back in tab 1, press "Try again", and let the shift end.
- Right answer: the best is still 1,420. The saved depot hasn't changed since that was earned, and README.md lets only a better result, or one on a changed depot, replace a best.
- What it did: tab 1 played the old two-box depot, without saying so, and saved that result over the best. The depot still has six boxes, the menu shows no best for it, and the 1,420 is gone from the browser's storage.

**2. A double click on "A copy of…" lays a belt on the new copy, and breaks it.**

- Input: at 1280 by 800, press "Build a depot", and double-click the middle of "A copy of Peak season". A double tap at 667 by 331 does the same, on another tile.
- Right answer: an exact copy that's "Ready to play", as one click gives. The player never aimed at the floor.
- What it did: the second click landed on the floor that had just appeared. The bottom row, `^<<<<6<<<<<<<`, was saved as `^<<><6<<<<<<<`. The builder opened with "A box would be sent straight back the way that it came. No box can reach the striped tiles." Undo mends it, until the page is reloaded.

**3. On a small sideways phone, the replay can't be seen.**

- Input: finish Peak season on a touch screen of 568 by 260, which is one of README.md's eight sideways phones. Choose a box whose title and summary both wrap, such as "Box 1: a wedding cake", with "27 meters · 1 tumble · 1 turn · 1 failed scan". Each of four plays had such a box.
- Right answer: a picture in which the journey can be followed. SPEC.md has the report replay one, and the owner has settled that the game must be playable on a phone that's on its side.
- What it did: the picture was 7 pixels high, and under the replay's bar, so only the subtitles played. With a title of one line it can be 39 pixels high. At 568 by 320, the wedding cake's is 67.

### For the owner to decide

These look deliberate, or README.md names them. Each was tried, and could hurt a player.

- **A clock can say "0 boxes" while boxes need that truck.** With one truck, four boxes and `I>>>>>>>>>>>>>SA`, it says so at 8 seconds, with three on the belts. The ticket counts every box, and SPEC.md says that only a scan reveals a truck. This is the question at the top of README.md, which also covers the report's "?".
- **A depot can pass the check and be won only by guessing.** Here the only diverter comes before both scanners, so a box is sent to a bay before its truck is known. Untouched, it lost four of eight boxes as "Wrong truck". Should rule 6 ask for a way to each truck after the scan?

  ```
  I>1S>A
    v
    >S>B
  ```

- **A depot can pass the check and leave no time to win.** `I>S>A`, with 24 boxes 3 seconds apart and truck A from 139 to 140, loads two of them. Someone who's sent its link gets no warning.
- **Trying out a change costs the best for good.** Earn a best, make one box fragile, play that to the end, and press Undo. The depot is as it was, and has no best.
- **At 480 by 320 the report scrolls sideways,** by 11 pixels. README.md says that it fits across a phone either way up, but names none that small.
- **Saved depots that can't be read vanish without a word.** With the saved text cut short by hand, the menu lists none. The text is set aside at the next save, but a player can't get at it.

### Tried, with nothing found

- Counts and trucks: three shifts and the largest depot under random flips. The clocks agreed with the advice about each box in 362 comparisons, and so did the report's letters. Each replay's last subtitle matched its row. "?" sorts last both ways, and a report of 24 boxes has them all.
- Screens: the six shifts and four built depots, paused, at 26 sizes, with mouse and touch. Each diverter, number, control and clock could be reached. The report was measured at 29 sizes.
- The builder: dragging off the floor, undo and redo, a press that changes nothing, and numbers such as `25`, `1e1`, `007` and `5.0`.
- Links: names with emoji, markup, control characters, only spaces, or 100,000 letters came back exactly after Keep, Share and Keep again.
- Keys: Space and the digits do nothing behind "How to play", and Space on a diverter only pauses.
- The check, the queues and the replay were read for a way to crash or lock the belts.

No other browser, real phone, screen reader or sound was tried.

### What's called proved

Seven slips were made in a scratch copy. `stet prove` caught one, a link that saves its depot. It passed these six, and README.md now says that each job is only tested. The tests weren't run on them.

- A built shift that ignores the number of fragile boxes.
- Truck C left out of the trucks that have bays, which the claims on a best share with the code.
- Delete removing a different depot.
- An edit removing its depot, with no question asked.
- A shift's result being saved in place of all the other bests.
- A replay flipping the wrong diverters.

## 2027-01-08, a second review, of commit 57d9831

This one looked where the first didn't. It found three more bugs, numbered on from those above. None is a crash or a wrong score. Each was seen in the released site, in Chromium.

### Bugs, worst first

**4. A route is green while it leads to a smash, and turns red only when it's too late.**

- Input: build this with two fragile boxes, labels on top, 20 seconds apart, and truck A from 0 to 180. Play it, and touch nothing.

  ```
  I>1S/D/D>>A
    v      ^
    >>>S>>>^
  ```

- Right answer: a red route from the start, while diverter 1 can still save the box. README.md says "The route is red if the box will be smashed, turned away or too late for its truck", and the owner has settled that it's green if the box would catch its truck. The smash doesn't depend on the truck, so a warning gives nothing away.
- What it did: the route was green, with "On this route, the scanner will read it." It turned red at 2 seconds, after the box had passed the only diverter, and the box was smashed.
- A box that will be turned away gets no warning before its scan either. In First day, flip diverter 2 at the start and watch box 2. It's bound for bay A unread, but its route is white until the scan has failed.

**5. Taking back a drag destroys the machine that it started on.**

- Input: edit `I>S>A`. With the Belt tool, press the scanner, drag two tiles south, go back to the scanner, and let go. Mouse and touch do the same.
- Right answer: the floor as it was. README.md says that a drag runs through machines, and that going back along it takes that part up.
- What it did: it saved `I>>>A`, with no scanner, and said "A label on top can't get to truck A." In a copy of First day, the same move from diverter 1 replaced that with a belt. Undo mends it, until the page is reloaded.
- Going back doesn't take a drag up with the keys either. On an empty floor, hold Shift and press Right four times, then Left once. That should leave `>>>>`, and leaves `>>><<`.

**6. Ctrl+Z in a number field saves a number that was only half typed.**

- Input: in a depot whose truck A leaves at 180, click "A leaves", press Ctrl+A, type 200, and press Ctrl+Z.
- Right answer: 180. README.md says that all that's typed into a field at once is one change to undo. The Name field does that, and so does a plain number field in the same browser.
- What it did: the depot was saved with the truck leaving at 2 seconds. A second Ctrl+Z gave 180.

**Bug 2 also reaches depots that are already saved.** With `I>S>A` saved, a double tap on the report's "Edit" laid a stray belt in it at 667 by 331, 844 by 390 and 1024 by 768. So did the menu's "Edit" at 844 by 390. Holding Enter on "Edit" until it repeated replaced the intake with a belt.

### For the owner to decide

Each was tried, and could hurt a player.

- **A loop with no way out passes the check.** With eight boxes and diverter 1 flipped, six went in below, and the last two never came in. The shift ran on until the truck left at 600 seconds, and the advice was "It will go in circles until you flip a diverter", though no flip could help. Does that count as locking the belts?

  ```
  I>S1>>>A
     v
     >>>v
      ^ v
      ^<<
  ```

- **In a queue that runs down the screen, a box's letter is drawn on the box behind it.** At 1280 by 800, a "B" lay on a box for truck A. Hearts can hide letters too. At 375 by 667, with four fragile boxes waiting in `I>S>>>>A` for a late truck, they covered most of the first two.
- **Two thumbs flip nothing.** At 667 by 331, taps on two diverters that overlapped by 40 ms flipped neither. Nor does a tap work while another finger rests on the picture.
- **With the browser's storage full, the warning comes once.** After "Dismiss", the next edit wasn't saved and got no warning. The new depot was gone after a reload.
- **A refused number can go unexplained.** Type 700 in "A leaves", and click Play. The shift starts with the old time, and the reason is never shown.
- **With forced colors, as in Windows' high contrast, the builder has no grid, red tiles or stripes.** It still says "No box can reach the striped tiles."

### Tried, with nothing found

- The check: on 2,951 random links it agreed with a new model of README.md's six rules. 150 of the depots that passed were played to their reports under random flips, with no error, and each "Loaded" figure matched the rows.
- About 5,900 random clicks, keys, resizes and links, in two tabs at once, raised no error. Nor did windows as small as 100 by 100.
- Saving: a tab that was frozen, or came back by the Back button, kept another tab's edits. With storage blocked, the builder works and warns.
- Links with bad escapes, huge numbers, half of a surrogate pair, or 100,000 nested brackets were read or refused cleanly.
- Typing: composed Japanese text, the caret in the middle of a name, the wheel over a number, keys behind the Share dialog, and the number pad.
- The six demonstrations were silent and lost no box. The menu's dialogs, with twelve depots, worked at 568 by 260 and 320 by 568. Large type and reduced motion looked right.
- Speed, with the processor slowed four times: a depot of 107 tiles, among 200 saved ones, played at about 20 frames a second, and no edit or choice of a replay stalled for a second. The menu's memory stayed under 4 MB over 100 seconds of a sped-up demonstration.

No other browser, real phone or screen reader was tried, and no sound was listened to. README.md's "What's proved" wasn't checked again.
