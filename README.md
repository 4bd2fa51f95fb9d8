# Label Side Up

A game about a parcel depot whose scanners only look down. Boxes slide in with their labels on any of six sides. Flip diverters to send each one over a drop that rolls it forward, past a post that turns it, or around again, until a scanner can read it. Then get it to its truck before the truck leaves. There are six shifts, and each ends with a report that replays its most absurd journey.

    stet run --watch    # serves it at http://127.0.0.1:8080
    stet prove          # proves the claims
    stet test           # runs the tests, which need Node 22.15 or later and Chromium
    stet release        # writes the site to site/dist

It's written in Stet, whose pages are experimental. It has only been tried in Chromium.

## Playing

- Click a yellow diverter, or press its number, to flip it. Space pauses, and diverters still flip during a pause.
- A white arrow sticks out of the side that a label is on, and a tag says "under" if it's underneath.
- Point at a box, or press N, to see where it's going.
- Pink boxes are fragile. The heart counts the tumbles that one can still take.

## Its rules

From the brief:

- A box always has one of twenty-four orientations, changed exactly by each device that it passes.
- A scanner reads a box only when its label faces up, and only a scan reveals its truck.
- Boxes never overlap or pass through each other, so a jam backs up the belt.

Where the brief was silent:

- A corner or a diverter changes where a box goes, but doesn't turn it.
- A fragile box survives one tumble, or two if it came with its label underneath. One more smashes it, and it blocks the belt for five seconds.
- A box is lost if it reaches a bay unscanned, at the wrong truck or after its truck has gone. If its truck is late, it waits there.
- The intake waits while six boxes are on the belts, and sends the next one early when there are none.
- A shift ends when no boxes are left, or the last truck leaves.
- A loaded box earns 100 points, or 150 if it's fragile. Half of the boxes earn one star, and three quarters earn two. All of them earn three, and 5 points for each second to spare. The browser keeps each shift's best.

## What's proved

- There are exactly twenty-four orientations, and a roll and a turn are true quarter rotations.
- A drop rolls a parcel forward, a post turns it, and no other device moves its label. Only a drop can smash it, and only when it has no tumbles to spare.
- A device marks a parcel as scanned exactly if it's a scanner and the label faces up. A parcel doesn't tell its truck until then, and no device changes which truck that is.
- No two boxes on the belts ever overlap. Each has a square to itself that's wider than the diagonal of a face.
- When the belts advance, each box stays put or goes one step forward, and a device acts on it exactly when that step reaches the device's center. So no box passes through another.
- When a box has its turn, it moves unless it's smashed, is in a bay or would come too close to another.
- The ruling at a bay is "loaded" exactly when the box is scanned, it's that box's truck, and the truck is there. A smashed box is never ruled loaded.
- The journey that's picked as the most absurd scores at least as much as any other. The scoring itself is only tested.

These cover calls that return. It isn't proved that the code never panics.

## What's only tested

- Reading the floor plans, looking up which device is on a tile, flipping diverters, dealing the boxes, recording journeys, the forecast, the score and the saved bests.
- Every deal can be won. Each shift has twelve, and an autopilot loads every box of all 72.
- Under random flips, no box leaves the belts or goes uncounted, and the belts never lock.
- A replay repeats its journey exactly.
- A box is drawn rotating into the orientation that the rules give it, and inside its own square.
- The page: its controls, keys, figures, advice and report, its fit on a phone, and some of the canvas's pixels.

No test listens to the sounds. The rest of the picture has only been looked at, including the toss of a box onto its truck, which comes after the box has left the belts.

## The code

It's all in site/src.

- rules/ is the game itself, with no vars or views. orientation, parcel and traffic have the brief's rules, and shifts has the levels, as sketches in text.
- picture/ draws a depot on a 2D canvas.
- game.stet has the state and the clock, and the files beside it have the views, the words and the sounds.

The page uses Stet's look, icons, dialog, shortcuts and data table. It leaves out extra/zoomable, since the whole depot has to stay in view, toasts, since a notice belongs over the box that it's about, and tooltips, since the bar under the depot already describes the box that's pointed at.
