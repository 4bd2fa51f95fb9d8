# Label Side Up

A game about a parcel depot whose scanners only look down. Boxes slide in with their labels on any of six sides. Flip diverters to send each one over a drop that rolls it forward, past a post that turns it, or around again, until a scanner can read it. Then get it to its truck before the truck leaves. There are six shifts, and each ends with a report that replays its most absurd journey. You can also build depots of your own, and send them to friends.

    stet run --watch    # serves it at http://127.0.0.1:8080
    stet prove          # proves the claims
    stet test           # runs the tests, which need Node 22.15 or later and Chromium
    stet test --scripts # also runs the rules' tests as JavaScript
    stet release        # writes the site to site/dist

It's written in Stet, whose pages are experimental. It has only been tried in Chromium.

## Playing

- Click a yellow diverter, or press its number, to flip it. The arrow beside its number shows which way it points. Space pauses, and diverters still flip during a pause.
- A white arrow sticks out of the side that a label is on, and a tag says "under" if it's underneath.
- Point at a box, or press N, to see its number and where it's going. The route is red if the box will be smashed, turned away or too late for its truck.
- A scanned box's route looks all the way to a bay, a smash or a full lap. An unscanned box's stops at its next scanner. It goes on, in red, only if the box would be lost after that scanner and before another diverter, whichever truck it's for: it would be smashed, reach a bay unread, or reach a bay whose truck has gone.
- Pink boxes are fragile. The heart counts the tumbles that one can still take.
- Each truck's clock counts the scanned boxes on the belts that are addressed to it. On a small screen, that's a number beside a picture of a box.
- The report's "Truck" column has the letter of each scanned box's truck, in that truck's color. Sorting by it puts any "?" last, either way.
- A replay has a pause button, and you can press or drag its bar. With the focus on the bar, the arrow keys move five seconds of the shift's time, and Home and End go to the ends. "Watch again", or choosing a box, plays from the start.

## Building

- "Build a depot" starts from an empty floor, or a copy of a shift or of one of your depots. Pick a tool, and press a tile.
- Drag to lay a belt. It runs through any machines on its way, and joins a belt that it ends on. Going back along a drag takes that part up.
- Posts and scanners carry a box on the way that it came. A drop goes the way that it's dragged, or the way of the belt that it's put on. "Turn" sets the way of any other belt or drop.
- On the floor, the arrow keys move, Enter or Space places, Delete erases, and Shift with an arrow drags. Each tool has a letter, which ? lists, and Ctrl+Z and Ctrl+Y undo and redo.
- The faults are listed under the floor, and their tiles are red. On a small screen, "Settings" swaps the floor for the name, the boxes and the trucks.

## Its rules

From the brief:

- A box always has one of twenty-four orientations, changed exactly by each device that it passes.
- A scanner reads a box only when its label faces up, and only a scan reveals its truck.
- Boxes never overlap or pass through each other, so a jam backs up the belt.

Where the brief was silent:

- A corner or a diverter changes where a box goes, but doesn't turn it.
- A fragile box survives one tumble, or two if it came with its label underneath. One more smashes it, and it blocks the belt for five seconds.
- A box is lost if it reaches a bay unscanned, at the wrong truck or after its truck has gone. If its truck is late, it waits there.
- The intake waits while six boxes are on the belts, and sends the next one early when there are none.
- A shift ends when no boxes are left, or the last truck leaves.
- A loaded box earns 100 points, or 150 if it's fragile. Half of the boxes earn one star, and three quarters earn two. All of them earn three, and 5 points for each second to spare. The browser keeps each shift's best.
- A journey's absurdity is 1 for each meter and each second in a queue, 5 for a turn, 10 for a tumble, 15 for a failed scan, 30 for being lost at a bay and 60 for a smash. The earlier box wins a tie.
- While other fingers are down, a finger has tapped a diverter if it lifts without having slid more than 16 pixels, however long it was there. The page can't be pinched while a finger is on a diverter.

Settled by the owner:

- Restart, Quit and a reload drop a shift without asking. A finished shift's best is saved at once, though a browser that's killed can lose its last minute of saves.
- A route doesn't allow for queues. It's green if the box would catch its truck on a clear belt.
- A box that's left behind by the last truck isn't counted as lost, and scores no absurdity for that.
- Each shift has twelve deals.
- It has to be playable on a phone that's on its side. Peak season, with its trucks, is at least 430 pixels wide at 667 by 331, and 360 at 568 by 320, with the controls, figures, advice and clocks all in view.
- On a sideways phone, the replay's picture is at least 45% of the screen's height, for every box and at every moment. Nothing covers the box that's being followed, and the title, summary, subtitle, bar and buttons are in view.
- Each tap on a diverter flips it once, whatever other fingers are doing, also during a pause.
- During a shift, no box can hide which way a diverter points. The box that the advice is about shows its number, and so does each row of the report.
- No box's truck shows without a scan, even where there's one truck. So a clock can say "0 boxes" while an unscanned box needs that truck, and the report has "?" for a box that was never scanned.
- A scanned box counts on its own truck's clock, whichever bay it's heading for, and also while it queues or waits in a bay. It stops the moment that it's loaded, lost or smashed. A truck that's still to arrive shows its count, and one that's gone shows none.
- A route and its advice never give away an unscanned box's truck.
- No box is counted twice, or shown against a truck that isn't its own.
- On a phone either way up, the clocks and their counts are in view, and the report fits across the screen.
- No word on the floor is upside down.
- At any moment of a replay, the depot and the subtitle are the same however you got there. Moving through it plays no sounds, and keeps it paused or playing. Nothing that's done with it changes the report or the bests.

## The rules of a depot that you build

It has a floor of 16 tiles by 10, with one intake, up to nine diverters and one to three bays. It has 2 to 24 boxes, 3 to 20 seconds apart, and each truck arrives and later leaves within 600 seconds. It can be played or shared exactly when:

1. The intake heads east, alone in the westmost column that's used. The bays have the eastmost to themselves, with a row or more between them.
2. Boxes can reach every tile, and every tile but a bay leads to another.
3. Belts merge only on a plain belt, and never from opposite sides. No tile sends a box straight back. Drops, posts and scanners run straight. A diverter has one way in, and leads to every other neighbor, of which it needs two. It starts out pointing ahead, or else right.
4. No loop is shorter than eight tiles.
5. Some truck stays at least 70 seconds after the last box is due.
6. For each label side in use and each truck, some flips get a lone box scanned and into that bay. If any box is fragile, a fragile one must get there whole.

**The check doesn't promise that there's time to win.** A depot can also pass it and still need guesses, as when a box has to be sent toward a bay before its scan, or have a loop with no way out.

- It plays, scores and replays by the rules of the six shifts. Its twelve deals don't depend on its name. The autopilot demonstrates it, but needn't win.
- The browser keeps it after every change, finished or not. It shows its best only while everything but its name is as it was when that was earned. A result on a changed depot replaces that best, and a copy starts with none.
- A result counts only if, when its shift ends, the saved depot is still the one that was played, whatever its name. Otherwise you get your report, and no best changes.
- The second half of a double click or tap, and a held key's repeats, do nothing in a builder that the first half opened.
- A link holds the whole depot, without its best. Opening one saves nothing until "Keep" is pressed, which adds a new depot. One that's cut short, is unreadable or fails the check gets a message and the menu.

Where the ticket was silent:

- A new bay takes the first free letter, and placing the intake again moves it. Erasing or covering half of a drop removes all of it.
- A number that's outside its own range is refused. Numbers that only disagree, such as 25 boxes in all or a truck that leaves before it arrives, are kept and listed as faults.
- Rule 6 is only checked once rules 1 to 4 are met.
- A drag is one change to undo, and so is all that's typed into a field at once. The changes last until another depot is edited, another tab changes this one, or the page is reloaded.
- In a builder that has just opened, a press is the second half of a double one if it comes within half a second, and within 16 pixels of the first for a mouse or 100 for a finger. Any other press works at once, and so do all that follow it.
- A name can be of any length, and a blank one shows as "Unnamed depot".
- All of a built depot's boxes are shuffled, where a shift's first two come in a set order. It's played without the empty floor around it.
- The times of a truck that has no bay are remembered, but count for neither the check nor the best.
- A linked depot's report offers "Keep". A result from before that isn't kept.
- If one tab deletes a depot that another is editing, the next change there brings it back, without its best.

These must always hold:

- No depot that the game starts, whether built, saved or linked, can crash it, lock its belts, or deal a box that has no way to its truck.
- A link gives exactly the depot that was shared, and opening one never changes your depots or bests.
- Opening the builder never changes a depot, and playing an outdated version never changes a best.
- The six shifts play as they did before there was a builder, and their bests are kept.

## What's proved

A box:

- There are exactly twenty-four orientations. A roll and a turn are true quarter rotations of the whole box, and always lead to one of them.
- A drop rolls a box forward, a post turns it, and no other device moves its label. It's smashed exactly when it meets a drop with no tumbles to spare, and then stays smashed.
- Each box is dealt unread and whole. A fragile one survives one tumble, or two if its label is underneath.
- A box is read exactly when it passes a scanner with its label up. It doesn't tell its truck until then, and no device changes which truck that is.

A depot, after any ticks and flips:

- No two boxes on the belts overlap. Each has a square to itself that's wider than the diagonal of a face.
- Each of the shift's boxes is still to come, is on the belts once, or has had its fate. At most six are on the belts.
- A box on the belts is always on a belt's center line, heading the way that the belt runs.
- No box that's been loaded is unread or smashed.

In each tick of the game's clock (`Depot.advance`):

- Each box goes one step forward, unless it's smashed, is in a bay or would come too close to another. Then it stays put, and keeps its heading. So no box passes through another.
- When a step reaches a tile's center, that tile's device acts on the box, and the box takes the exit that the tile is set to. At no other time is a box rolled, turned, read or steered.
- A box in a bay is loaded exactly when it's scanned, the bay is its own truck's, and that truck is there. It waits if that truck is still to come, and is otherwise lost. A smashed box is swept up after five seconds. No box leaves the belts in any other way, and a fate never changes.
- The next box comes in exactly when the belts are empty, or when it's due, fewer than six are on them and the intake is clear.
- The shift ends exactly when every box has had its fate or the last truck has left. After that, only the clock moves.

The rest:

- A flip moves one diverter on to its next exit, and is recorded. It changes no box, journey or device. It's refused only if there's no such diverter or the shift has ended.
- The points, the stars and the counts of loaded and lost boxes follow the rules above. Only a perfect shift earns the bonus, and its seconds are rounded up.
- In the trucks' counts, a box counts once, for its own truck, from its scan until it's loaded, lost or smashed. No other box counts. That the clocks show these counts, and that the report has the right letters, is only tested.
- An unscanned box's route is worked out without asking any box for its truck. That it's the same for every truck, and warns of the right losses, is only tested.
- Entering a result keeps that shift's most stars and most points, and leaves the other shifts' alone.
- The journey that's picked as the most absurd scores at least as much as any other. The scoring itself is only tested.
- At any moment of a replay, the depot is the same whether you jumped there or watched from the start. That it's what happened in your shift, and that it's drawn and subtitled alike, is only tested.
- Going to a moment of a replay, or choosing a box, plays no sound. Neither those nor playing a replay saves anything. That the report stays as it was is only tested. (These claims are about the page's state, for which Stet's model is experimental.)

A built depot:

- It becomes a shift exactly when the check finds no fault. That shift has 2 to 24 boxes, no more fragile ones than that, and 3 to 20 seconds between them. Each truck leaves later than it arrives, and by 600 seconds. If there's a truck, one stays 70 seconds after the last box is due. That it's played with the floor, boxes and times that you chose is only tested. So is that the check finds the right faults in the floor and its routes.
- A box only ever waits for one that's entering or leaving the tile ahead of it. That's why six boxes can't lock a loop of eight, but that last step is only tested.
- The code in a link reads back as exactly the depot that it was made from. Getting it into the address and out again is only tested.
- Opening a link saves nothing, and nor does a tick of the demonstration. That playing a linked depot saves nothing is only tested.
- The step that opens a saved depot in the builder saves nothing. That nothing is saved as the builder then appears, or by the rest of the press that opened it, is only tested.
- Adding a depot, changing one, deleting one or entering its result leaves every other as it was. A new one has no best, and a change leaves the saved result alone.
- A best is given only while the floor, the boxes and the trucks' times are those that earned it. A result on any version but the saved one changes no best. One on the saved version keeps the most stars and points, or replaces a best from before a change. So no result takes away or lowers the best that's given. Finding which trucks have bays, and showing the best on the menu, are only tested.
- "Delete" removes a depot only after you've answered yes. That nothing else removes one is only tested.

Where the proofs stop:

- They cover calls that return. It isn't proved that the code never panics, or that a queue ever clears.
- They count time in ticks. That the page runs 120 of them a second, and shows what the rules say, is only tested.
- For bests and saved depots, they cover what each kind of change does. That the page makes the right change to the right depot, and that the browser keeps it, is only tested.
- They don't stop other code from finding out an unscanned box's truck, by scanning a copy of the box. That the advice and the report don't give it away is only tested.
- They hold for any floor plan, and don't say that a plan matches its sketch.
- They're about the source, and not the JavaScript that's made from it. Stet 56 is known to get one kind of comparison wrong there (see test/rules-as-javascript.sh).

## What's checked as it runs

The code panics if a sketch has an unknown mark, no intake or a belt that runs off it, if a bay has no truck in the timetable or a truck has no bay, if no truck stays long enough for a box that's being dealt, if a replay is asked of a box that never came in, or if a word would be painted upside down. The tests play every deal of the six shifts by the rules, and open each shift in the page with the depot turned both ways, without meeting one of these. A built depot has to pass the check each time that it's started, which is there to rule out those about its sketch and its trucks.

A floor is checked each time that it's changed or read, for unknown marks, half a drop, and an intake, diverter or bay that's there twice. So is the range of each number. A link that breaks one of those, or whose checksum is wrong, is unreadable.

## What's only tested

- Reading the floor plans. In the six shifts, no belts meet head on and no tile sends a box straight back.
- Which labels a deal has, and how many of its boxes are fragile.
- Every deal can be won. Each shift has twelve, and an autopilot loads every box of all 72.
- The belts can't lock. Every spot on the six floor plans is tried, and no six boxes or fewer can be placed so that they all wait for each other.
- Under random flips, no boxes end up waiting like that, and each journey's tumbles, scan, steps and waiting add up.
- A forecast comes true if nothing is flipped, and doesn't give away an unscanned box's truck. It doesn't foresee queues, so a box that's held up can go from green to red.
- An unscanned box's route agrees with a model that rides the box once for each truck, in the six shifts and in depots that are grown at random.
- A replay repeats its journey exactly.
- A box is drawn rotating into the orientation that the rules give it, and inside its own square. None is drawn through another as it's tossed onto a docked truck, or as it fades from a bay.
- The page: its controls, keys, figures, advice and report, and some of the canvas's pixels.
- On eight screens, from 320 pixels wide, the page fits across and nothing covers a diverter during a pause. No diverter's number covers the middle of a box's face, though it can hide a passing box's arrow or tag for a moment.
- On eight sideways phones, from 260 pixels high, the controls, figures, advice and clocks are in view, and the depot gets three quarters of the height. On 25 screens, no depot is smaller than it would be between a top and a bottom bar.
- On those eight phones, the replay's picture has its 45%, with the longest titles and a summary of all five counts. Its words and buttons are in view, and only the bar lies on it, at its foot.
- On nine screens, each clock has room for its letter, its time and its count. The report fits across eight, and sorts by truck.
- Up to three simulated fingers land, slide and lift at random, and each tap flips its diverter once.
- The arrow beside each diverter's number runs along its belt, at every setting.
- A box's number stays close to it, and hides neither that box's arrow, tag, heart or letter, nor a diverter's number.
- The page plays one deal of Peak season as native code does, once perfectly and once so that every fate is met. The figures, clocks, counts and advice are compared after each frame, and each box's record in the report.
- The six shifts' 72 deals, and the flips of a demonstration of each, are what they were before there was a builder.
- The check agrees with a plain model of its six rules, on 3,000 depots that are grown and then damaged at random.
- In depots that are grown at random, the belts can't lock, random flips derail no box, and every box of every deal has a way to its truck.
- The builder: its tools, undo, fields, keys and messages, two tabs at once, a tap on each of the 160 tiles of a phone either way up, and its fit on eight screens.
- A double click or tap on each way into the builder, on eight screens, does just what a single one does. So does a key that's held.
- A link that's cut short anywhere, or has one character changed, isn't read.
- However close diverters are built, each turntable is under its own button, and no number covers another or the middle of a turntable. In a crowded depot a number can cover a passing box, or be nearer to another diverter than to its own.
- The tests that don't open the page pass as JavaScript too. Those on grown depots, deals and links are slow that way, so they're run by the script in slow/.

No test listens to the sounds. The rest of the picture has only been looked at. Speed was measured by hand, on a desktop: checking an edit of the largest depot takes under 10 ms, and choosing a box that circled for ten minutes takes a quarter of a second to replay.

## The code

It's all in site/src, apart from a script in test/ and another in slow/.

- rules/ is the game itself, with no vars or views. orientation, parcel and traffic have the brief's rules, depot puts them together into a tick, waiting counts each truck's boxes, and shifts has the levels, as sketches in text. floor and design are what a player builds, tools edits a floor, check finds its faults, and built makes a shift of it. shelf and link are what's saved and shared.
- picture/ draws a depot on a 2D canvas. Its signs.stet finds room for the diverters' numbers and the watched box's, which the page lays over the canvas.
- game.stet has the state and the clock, and the files beside it have the views, the words and the sounds. fingers.stet hears taps that overlap. workshop.stet has the builder's state, arrival.stet keeps the press that opened it from acting on it, collection.stet has the saved depots, and sharing.stet opens links.

The page uses Stet's look, icons, dialog, shortcuts, data table and undo. It leaves out extra/zoomable, since the whole depot has to stay in view and a drag lays a belt, toasts, since a notice belongs over the box that it's about and would cover the builder's tools, tabs, since a wide screen shows the builder's floor and settings together, list_keys, since the floor isn't a list, and tooltips, since the bar under the depot already describes the box that's pointed at. The replay's bar is the browser's own slider, since widgets/range_slider has two thumbs. The arrow beside a diverter's number isn't an icon, since those are hard to read at a slant when they're that small.
