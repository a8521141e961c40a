# A Fennec Goes Home

A small game on a 2D canvas. An orphaned desert fox digs in all the wrong places, and you teach it to find buried beetles by ear while its ears keep growing.

Choose a depth, and press the sand to bury a beetle. A fan shows where the kit thinks the rustle came from, and a patch of gold shows where it can find one so far. Far beetles teach aim and deep ones teach depth, but only if they're found, so the best lessons are just inside the gold's edge. You have six beetles a night. At any dusk you can hold a trial instead, and the kit goes home if it catches eight of ten wild beetles unaided. The page's Guide has the rest, and the keys. The game is saved in the browser.

    stet run --watch    # serves the page
    stet prove          # proves the claims
    stet test           # runs the tests, which need Node 22.15 or later, and Chromium

It's written in Stet, whose pages are experimental. It has only been tried in Chromium.

## The rules

These are proved, for every call that returns:

- **The kit digs at its best estimate.** The bearing that it picks is one whose remembered lag between the ears is nearest to the lag that it heard, and the hole is the one that its last listen calls for.
- **It moves to listen again when it's too unsure.** It digs exactly when its fan is within ±10°, moves only after a wider fan, and gives up only after the beetle's third and last rustle.
- **Only finding a beetle corrects its map.** A miss, a hand-fed meal and a day's sleep all leave the map as it was.
- **A find corrects the map around that direction.** The lag that's remembered for the beetle's bearing moves toward what was heard, and nothing changes 35° or more away.
- **The ears keep growing,** by at least 5 mm a sleep, until they reach 150 mm.
- **Release depends on the exact count of unaided catches.** A night's count starts afresh after each sleep, and goes up by one for a hole that uncovers the beetle, and for nothing else. The kit is released exactly when a trial ends with a count of eight or more. Hand-feeding never releases a kit that has fewer.
- **There's always a move to make** until the kit is released, and none afterward.

These are only tested:

- The sums that those rules rest on: what each ear hears, the guess at depth, the width of the fan, where the kit steps, turning a bearing into a place, and whether a hole uncovers a beetle.
- How much a lesson teaches about neighboring directions and about depth, and that growth throws a true map only slightly off.
- That a trial has beetles on every side and at every depth, and that you can't bury any during one.
- That the game can be won. A simulated keeper who works at the gold's edge releases each of eight kits within a week, and five lazier keepers do worse.
- The page: its figures, the gold, the fan and the holes, the pointer, touch and keys, saving, and two tabs at once.

Sound is only tested not to break the page, and nobody has listened to it.

## Where the brief was silent

- "The exact count" is read as a threshold that's counted exactly, so nine or ten catches release the kit too.
- Bearing and depth are learned, from the lag and the difference in loudness between the ears. The kit knows distance from birth. This is a game's model, and not a zoologist's.
- The kit wakes with two thirds of a bellyful. A catch adds a third, and any other hunt costs one. At one third it hears worse, and when it's empty it has to be hand-fed, which uses one of the night's beetles, even in a trial.
- A trial has to be seen through, and its finds teach like any others. Failing one only costs the night.
- The gold is worked out for a fed kit with no noise, so a beetle near its edge may go either way. An unsure kit creeps closer before it digs. So the gold can reach a little farther for a deeper, fainter beetle, and can draw in a little when a lesson makes the kit bolder.
- Luck is fixed by the kit and the night, and a move is saved as it's made, so a reload changes nothing. Everyone starts with the same kit, Itri.

## The code

- site/src/rules has the rules and their claims, with no vars or views. Begin with game.stet.
- site/src/play.stet holds the game, and plays each move out as a series of acts.
- site/src/scene paints the canvas, and site/src/notebook draws the panels beside it.

The page uses Stet's look, icons, dialogs, shortcuts and data table. It leaves out toasts, since the line under the picture already gives the news and has to stay until the next move. It leaves out tooltips, since they belong to an element, and the tag that describes a lesson follows a point on the canvas.
