# Label Side Up

Label Side Up is a browser game about a parcel depot whose scanners only look down. Boxes slide in with their labels on any of six sides. You flip diverters to tumble and turn each one until a scanner can read it, and then send it to its truck before the truck leaves. There are six shifts, and you can build depots of your own and send them to friends.

## Starting

The game is written in Stet, and needs Node 22.15 or later. Run this in the project's folder:

    stet run --watch

1. Open http://127.0.0.1:8080. The menu has "First day" chosen.
2. Press "Start shift". Box 1 comes in with its label on top, so the scanner will read it.
3. Press the 2 key, which points diverter 2 at truck A.
4. Wait about ten seconds. The box is loaded, and the top bar shows "1 of 6" and 100 points.

## Playing

Click a yellow diverter, or press its number, to flip it. Its badge shows that number and the way that it points. Space pauses, and diverters still flip during a pause. M mutes the game, and ? shows the instructions.

A white arrow sticks out of the side that a label is on, and a tag says "under" if it's underneath. Pink boxes are fragile, and a heart counts the tumbles that one can still take. Point at a box, or press N, to see its number, its route and some advice.

A shift ends with a report, which replays the most absurd journey. Choosing another box, or "Watch again", plays from the start. You can pause a replay, and press or drag its bar. With the focus on the bar, the arrow keys move five seconds of the shift's time, and Home and End go to the ends.

## Building and sharing

"Build a depot" starts from an empty floor, or from a copy of a shift or of one of your depots. Pick a tool, and press a tile. Drag to lay a belt, which runs through any machines on its way and joins a belt that it ends on. Moving the pointer back along a drag shortens it, but see the known limits.

Posts and scanners carry a box on the way that it came. A drop goes the way that it's dragged, or the way of the belt that it's put on. "Turn" sets the way of any other belt or drop.

On the floor, the arrow keys move, Enter or Space places, Delete or Backspace erases, and Shift with an arrow drags. Each tool has a letter, which ? lists. Ctrl+Z undoes, and Ctrl+Y redoes.

The faults are listed under the floor, and their tiles are red. On a small screen, "Settings" swaps the floor for the name, the boxes and the trucks. Once there are no faults, "Play" starts the depot and "Share" gives a link to it.

## The rules

### What must always hold

- A box has one of twenty-four orientations, changed exactly by each device that it passes.
- A scanner reads a box only when its label faces up. Only a scan reveals its truck, even where there's just one, so no route, advice, clock or report gives that away.
- Boxes never overlap or pass through each other, so a jam backs up the belt.
- No box is counted twice, or shown against a truck that isn't its own.
- No depot that the game starts, whether built, saved or linked, can crash it, lock its belts, or deal a box that has no way to its truck.
- A link gives exactly the depot that was shared, and opening one never changes your depots or bests.
- Opening the builder never changes a depot, and playing an outdated version never changes a best.

### Boxes and trucks

A drop rolls a box forward, and a post gives it a quarter turn. A corner or a diverter changes only where it goes. A fragile box survives one tumble, or two if it came with its label underneath. One more smashes it, and it blocks the belt for five seconds.

Each shift has twelve deals. The intake sends a box when it's due and there's room, or early if the belts are empty, and waits while six are on them. A box waits in its bay if its truck is still to come. It's lost if it's smashed, or if it reaches a bay unscanned, at the wrong truck or after its truck has gone. A shift ends when no boxes are left or the last truck leaves, and a box that's left behind then isn't counted as lost.

A truck's clock counts the scanned boxes on the belts that are addressed to it, wherever they're heading or waiting, until they're loaded or lost. So it can say "0 boxes" while an unscanned box needs it. A truck that's still to arrive shows its count, and one that's gone shows none.

### Routes

A route is red if the box will be smashed, turned away or too late. It doesn't allow for queues, so it's green if the box would catch its truck on a clear belt.

A scanned box's route goes all the way to a bay, a smash or a full lap. An unscanned box's stops at its next scanner. It goes on, in red, only if the box would be lost after that scanner and before another diverter, whichever truck it's for. That means a smash, a bay that it reaches unread, or a bay whose truck has gone.

### Scores and the report

A loaded box earns 100 points, or 150 if it's fragile. Half of the boxes earn one star, and three quarters earn two. All of them earn three, and 5 points for each second to spare.

A journey's absurdity is 1 for each meter and each second in a queue, 5 for a turn, 10 for a tumble, 15 for a failed scan, 30 for being lost at a bay and 60 for a smash. The earlier box wins a tie.

Each row of the report has its box's number, and its truck's letter in that truck's color. A box that was never scanned has "?", which sorts last either way. At any moment of a replay, the depot and the subtitle are the same however you got there. Moving through it plays no sounds, and keeps it paused or playing. Nothing that's done with it changes the report or the bests.

### A depot that you build

A depot has a floor of 16 tiles by 10, with one intake, up to nine diverters and one to three bays. It has 2 to 24 boxes, 3 to 20 seconds apart, and each truck arrives and later leaves within 600 seconds. It can be played or shared exactly when it passes this check, whose last rule is tried only once the first four are met:

1. The intake heads east, alone in the westmost column that's used. The bays have the eastmost to themselves, with a row or more between them.
2. Boxes can reach every tile, and every tile but a bay leads to another.
3. Belts merge only on a plain belt, and never from opposite sides. No tile sends a box straight back. Drops, posts and scanners run straight. A diverter has one way in, and leads to every other neighbor, of which it needs two. It starts out pointing ahead, or else right.
4. No loop is shorter than eight tiles.
5. Some truck stays at least 70 seconds after the last box is due.
6. For each label side in use and each truck, some flips get a lone box scanned and into that bay. If any box is fragile, a fragile one must get there whole.

The check doesn't promise that there's time to win. A depot can also pass it and have a loop with no way out, or need guesses, as when a box has to be sent toward a bay before its scan.

A built depot plays, scores and replays as a shift does, without the empty floor around it. All of its boxes are shuffled, where a shift's first two come in a set order, and its deals don't depend on its name. The autopilot demonstrates it, but needn't win.

### Editing

A new bay takes the first free letter, and placing the intake again moves it. Erasing or covering half of a drop removes all of it. The times of a truck that has no bay are remembered, but count for neither the check nor the best.

A number that's outside its own range is refused. Numbers that only disagree, such as 25 boxes in all, are kept and listed as faults. A name can be of any length, and a blank one shows as "Unnamed depot".

A drag is one change to undo, and so is all that's typed into a field at once. Changes can be undone until another depot is edited, another tab changes this one, or the page is reloaded.

### Saving and links

The browser keeps a depot after every change, finished or not. If one tab deletes a depot that another is editing, the next change there brings it back, without its best.

A best is the most stars and the most points, and is saved as soon as its shift ends. Restart, Quit and a reload drop an unfinished shift without asking. A browser that's killed can lose its last minute of saves.

A depot shows its best only while everything but its name is as it was when that was earned. A result on a changed depot replaces that best, and a copy starts with none. A result counts only if, when its shift ends, the saved depot is still the one that was played, whatever its name. Otherwise you just get your report.

A link holds the whole depot, without its best. Nothing is saved until you press "Keep", on the menu or the report, which adds a new depot without any earlier result. A link that's cut short, is unreadable or fails the check gets a message and the menu.

### Presses and screens

Each tap on a diverter flips it once, whatever other fingers are doing. While others are down, a finger has tapped if it lifts without having slid more than 16 pixels, however long it was there. The page can't be pinched while a finger is on a diverter.

The second half of a double press, and a held key's repeats, do nothing in a builder that the first half opened. A second half comes within half a second, and within 16 pixels for a mouse or 100 for a finger. Any other press works at once, and so do all that follow it.

During a shift, no box can hide which way a diverter points, and no word on the floor is upside down. On a phone either way up, the clocks and their counts are in view, and the report fits across. A small screen shows a count as a number beside a picture of a box.

On a sideways phone, the controls, figures and advice are in view too. Peak season, with its trucks, is at least 430 pixels wide at 667 by 331, and 360 at 568 by 320. A replay's picture always has at least 45% of the height, nothing covers its box, and its title, summary, subtitle, bar and buttons are in view.

## Known limits

- A belt drag that's taken back to its start counts as a press, so it replaces what was there. Going back with Shift and an arrow lays a belt.
- Ctrl+Z in a number field can undo only part of the typing. "Play", straight after a refused number, gives no reason.
- In a queue, a box's letter or heart can cover another box's.
- In a loop with no way out, the advice still says to flip a diverter.
- The warning of full storage comes only once, and saved depots that can't be read vanish without a word.
- The builder's marks are lost with forced colors, and the report can scroll sideways at 480 by 320.
- Only diverters hear taps that overlap, so the other buttons need a lone finger.
- "Try again" in an outdated tab doesn't say that its result won't count.
- Stet's pages are experimental, and the game has only been tried in Chromium.

## What's proved

**A box** has exactly twenty-four orientations, and a roll or a turn is a true quarter rotation from one to another. Only a drop or a post moves its label. It's dealt unread and whole, with the right number of tumbles to spare. It's smashed exactly when it meets a drop with none left, and stays smashed. It's read exactly when it passes a scanner with its label up. It doesn't tell its truck until then, and no device changes that truck.

**After any ticks and flips,** each box on the belts has a square to itself that's wider than the diagonal of a face. It's on a belt's center line, heading the way that the belt runs. Each of the shift's boxes is still to come, is on the belts once, or has left them, and at most six are on them. No loaded box is unread or smashed.

**In each tick,** each box goes one step forward, unless it's smashed, is in a bay or would come too close to another. So none passes through another. A device acts on a box, and a tile steers it, only as it reaches that tile's center. Boxes come in, wait, are loaded, are lost and are swept up exactly as the rules say, and nothing changes for one that has left. The shift ends exactly when it should, and then only the clock moves.

**A flip** moves one diverter on to its next exit, is recorded, and changes no box, journey or device. It's refused only if there's no such diverter or the shift has ended.

**The points,** the stars and the counts of loaded and lost boxes follow the rules, with the bonus's seconds rounded up. So do the trucks' counts. That the clocks show those counts, and that the report has the right letters, is only tested.

**An unscanned box's route** is worked out without asking any box for its truck. That it's the same for every truck, and warns of the right losses, is only tested.

**The most absurd journey** scores at least as much as any other, though the scoring is only tested. At any moment of a replay, the depot is the same whether you jumped there or watched from the start. Jumping, or choosing a box, plays no sound, and neither those nor playing a replay saves anything. That a replay is what happened in your shift, is drawn and subtitled alike, and leaves the report alone, is only tested.

**A built depot** becomes a shift exactly when the check finds no fault. That shift's boxes and times are within the limits, it has no more fragile boxes than boxes, and if it has a truck, one stays long enough. That it has the floor, boxes and times that you chose, and that the check finds the right faults in the floor and its routes, is only tested. A box only ever waits for one that's entering or leaving the tile ahead. That's why six boxes can't lock a loop of eight, but that last step is only tested.

**A link's code** reads back as exactly the depot that it was made from. Nothing is saved by opening a link, by a tick of the demonstration, or by the step that opens a saved depot in the builder. Getting the code into the address and out again is only tested. So is that nothing is saved by playing a linked depot, as the builder appears, or by the rest of the press that opened it.

**Entering a result** keeps a shift's most stars and points, and leaves the other shifts' alone. A depot's best is given, kept and replaced as the rules say, so no result takes away or lowers the one that's given. Adding, changing or deleting a depot, or entering its result, leaves every other as it was. A new one has no best, and a change leaves the saved result alone. "Delete" removes a depot only after you've answered yes. That nothing else removes one, finding which trucks have bays, and showing the best on the menu are only tested.

### Where the proofs stop

The proofs cover calls that return, so it isn't proved that the code never panics, or that a queue ever clears. They hold for any floor plan, and don't say that a plan matches its sketch. They don't stop other code from finding out a box's truck by scanning a copy of it.

It's only tested that the page runs 120 ticks a second, shows what the rules say and no more, and makes the right change to the right depot, and that the browser keeps it. The claims about what the page saves and sounds rest on Stet's experimental model of a page. All of the proofs are about the source and not its JavaScript, in which Stet 56 gets one kind of comparison wrong (see test/rules-as-javascript.sh).

## What's checked as it runs

A depot has to pass the check each time that it's started. A floor is checked whenever it's changed or read, for unknown marks, half a drop, and an intake, diverter or bay that's there twice. So is the range of each number. A link that breaks one of those, or has the wrong checksum, is unreadable.

The code panics at a sketch that has an unknown mark, no intake or a belt that runs off it. It also panics at a bay with no truck or a truck with no bay, a box that no truck stays for, a replay of a box that never came in, and a word that would be painted upside down. The tests meet none of these.

## What's only tested

**The six shifts.** Their sketches are read rightly, and each deal has the right labels and fragile boxes. An autopilot loads every box of all 72 deals, and checksums pin those deals and a demonstration of each shift. No six boxes can be placed so that they all wait for each other. Under random flips, each journey's record adds up and its replay repeats it. A route comes true if nothing is flipped and no queue holds the box up.

**Built depots.** The check agrees with a plain model on 3,000 depots that are grown and damaged at random. In grown depots, the belts can't lock, no box is derailed, and each has a way to its truck. There and in the six shifts, an unscanned box's route agrees with a model that rides it once for each truck. A link that's cut short anywhere, or has one character changed, isn't read.

**The page.** Tests work the controls, keys and builder, with two tabs, double presses and up to three simulated fingers. They read back the figures, advice, report, saved text and some of the canvas's pixels. The page plays one deal of Peak season as native code does, frame by frame, once perfectly and once so that every fate is met. The tests that don't open the page pass as JavaScript too.

**The picture.** A box is drawn rotating into its right orientation, inside its own square. None is drawn through another as it's tossed onto a docked truck, or as it fades from a bay. The layout is measured on eight screens from 320 pixels wide, and eight sideways phones from 260 pixels high. No badge covers another, or the middle of a turntable, and the watched box's number hides neither a badge nor that box's hints. A badge can hide a passing box's arrow or tag. In a crowded depot it can cover the box, or be nearer to another diverter than to its own.

No test listens to the sounds, and the rest of the picture has only been looked at. Speed was measured by hand, on a desktop. Checking an edit of the largest depot takes under 10 ms, and choosing a box that circled for ten minutes takes a quarter of a second.

## The code

    stet prove                       # proves the claims
    stet test                        # runs the tests, which need Chromium
    stet test --scripts              # also runs the rules' tests as JavaScript
    slow/any-depot-as-javascript.sh  # runs the slowest of those
    stet release                     # writes the site to site/dist

The code is in site/src, and its tests are beside it. Files with "helpers" in their names hold what tests share. Those with "model" in their names, like the spec functions, are kept apart from the code that they check.

- rules/ is the game itself, with no vars or views. Start at depot.stet, which makes a tick. piece.stet reads the marks of a sketch or a floor, and tiles.stet follows its belts, both for the plan that's played and for the survey that's checked.
- picture/ draws a depot on a 2D canvas, and finds room for the badges that lie over it.
- The files at the top are the page. game.stet has the screen and its depot, ticker.stet the passing of time, watching.stet the watched box and playback.stet the replay. workshop.stet has the builder's state, and collection.stet the saved depots and bests. The rest are the views, words, sounds and input.

The page uses Stet's look, icons, dialog, shortcuts, data table and undo. It leaves out these parts:

- extra/zoomable doesn't fit, since the whole depot has to stay in view and a drag lays a belt.
- Toasts would cover the builder's tools, and a notice belongs over its box.
- Tabs aren't needed where a wide screen shows the floor and the settings together.
- list_keys doesn't fit, since the floor isn't a list.
- Tooltips would repeat the advice under the depot.
- widgets/range_slider has two thumbs, so the replay's bar is the browser's own slider.
- An icon is hard to read when it's small and at a slant, so a badge draws its own arrow.
