# A Fennec Goes Home

A small game on a 2D canvas. An orphaned desert fox digs in all the wrong places, and you teach it to find buried beetles by ear while its ears keep growing.

Choose a depth, and press the sand to bury a beetle. A fan shows where the kit thinks the rustle came from, and a patch of gold shows where it can find one so far. Far beetles teach aim and deep ones teach depth, but only if they're found, so the best lessons are just inside the gold's edge. Aim first, and the page tells you the chance of a find and what it would gain. You have six beetles a night. At any dusk you can hold a trial instead, and the kit goes home if it catches eight of ten wild beetles unaided. The page's Guide has the rest, and the keys. The game is saved in the browser.

    stet run --watch    # serves the page
    stet prove          # proves the claims
    stet test --scripts # runs the tests, which need Node 22.15 or later, and Chromium

It's written in Stet, whose pages are experimental. It has only been tried in Chromium, and it isn't made for high-contrast themes.

## Weighing a lesson or a trial

- **A lesson.** Aiming a beetle that you could bury gives the chance of a find, which is the share of all possible luck with which the kit, as hungry as it is, finds it. It also gives the notebook's readiness and error as they'd be after a find with no noise, and a dashed line where the gold's edge would then be.
- **Tomorrow.** Until the kit is released, the notebook gives the least and the most readiness that today's map could have after a sleep. That's over every day's growth: 7 to 9 mm on the side that the kit leans to, and 5 to 7 on the other, stopping at 150.
- **A trial.** At dusk the page gives the chance of going home, which is the share of all possible trials that the kit would pass, learning from its finds, going hungry from its misses, and hand-fed only when it's empty. "Hold the trial" is recommended exactly when that figure is 50% or more.
- **The two chances are estimates,** in whole percents: within 5 points of the truth for a lesson, and within 10 for a trial. The other figures are exact. A lesson is tried with 1,005 evenly spread lucks, and a trial is imagined 800 times, the same for every kit. So 0% and 100% aren't promises.
- **Forecasts never know the luck to come,** and weighing makes no move and writes no save.
- **A finger only aims.** A tap in the pit sets the aim, and "Bury here" buries that beetle, once. A tap outside the pit clears the aim, and so does any move or new kit, in any tab. A tap does nothing when you can't bury.
- **The picture.** With the browser's font at 16 to 24 pixels, a lesson's figures are clear of the pit, the kit, the title, the night, the beetles and the belly. The pit doesn't move when they come or go, even with scrollbars that take up room. They're at the top of the sky, or below the picture where large type leaves the sky no room. They're below it on a phone too, which is a window up to 600 pixels wide, or up to 960 wide and 500 high. The pit's labels are at least 10 pixels high, and where there's no gold it has no edge, solid or dashed.

## Sending a kit to a friend

- **The Diary gives the kit's number,** and "Copy link" copies the page's own address, with `?kit=7` in place of anything after its path. If the browser won't copy it, the Diary shows the link to copy by hand. A link carries nothing of how the kit was raised, and copying one makes no move and writes no save.
- **A link gives everyone the same kit,** as it was rescued: night 1, untaught, with Shallow chosen. A first visit still saves nothing until a move, and the kit after it has the next number.
- **The number is 1 to 999999,** in plain digits with no leading zero. Any other value is ignored, with no message, and so is the rest of the address. If `kit` comes twice, only the first is read. A kit whose number is outside that range has no "Copy link".
- **A link never replaces a saved game without a yes.** It asks first, as Start over does, and names the kit that would be lost. A no keeps the saved kit. That holds after a browser's crash too.

## The rules

The kit tells a rustle's bearing by its *lag*, which is how much sooner one ear hears it, and its depth by the difference in loudness. For each direction, its *map* remembers the lag to expect, a sense of depth, and how much it doubts itself. Its *reach* is how far out it finds beetles, which the page draws as the gold.

These are proved, for every move on every night:

- **The kit digs at its best estimate,** made with tonight's ears, map and hunger, from its last listen. For the bearing, it turns from straight ahead until its map gets to the lag that it heard, and takes the best fit so far. So a sound with a more easterly lag is never placed farther west. The depth is the whole centimeter that best fits the loudness.
- **It moves to listen again when it's too unsure.** Its fan is its doubt plus the sound's blur, and narrows to 70% of that at the second rustle and 50% at the third. It digs exactly when the fan is within ±10°. Otherwise it moves, or after the third rustle gives up.
- **Only finding a beetle corrects its map.** A miss, a hand-fed meal and a sleep all leave the map as it was. A find is a hole within 22 cm of the beetle that stops no more than 4 cm short.
- **A find corrects the map around that direction,** and changes nothing 35° or more away. At the beetle's bearing, the lag and the sense of depth move toward what was heard, and the doubt falls, each by a share that depends only on the beetle's distance and depth. Nowhere does the doubt grow.
- **A find never makes a memory worse, beyond a little noise,** even when the kit is hungry. Each remembered lag ends within 4.5° of the truth, or else no farther from it than before, and nearer if it's within 30° of the beetle. Each sense of depth ends within 7%, or else no farther.
- **A find doesn't spoil the aim at its own bearing,** in practice or a trial. A noiseless rustle from there is then placed within 6° of it, or else no farther off than before. The proof leaves out a map with a *decoy*: a memory that the kit turns past while it's still 35° or more short of the beetle, and whose lag is within 6° of the beetle's. That play never makes one is only tested. Nothing is promised of the aim at other bearings.
- **The ears keep growing,** by 5 to 9 mm a sleep, until they reach 150 mm. A day's growth shifts any lag in the pit by less than 6°, and how deep a beetle sounds by less than 5%.
- **Hunger.** The kit wakes with two thirds of a bellyful. A catch adds a third, any other hunt costs one, and hand-feeding fills it. At one third every rustle is less distinct, and when it's empty it can't hunt.
- **A trial is seen through, with no help but feeding.** You choose practice or a trial only at dusk, and can't change it. Nothing can be buried in a trial, and no move ends one before its tenth beetle. Each hunt or meal uses up one beetle and goes in the diary, which no move rewrites.
- **Release depends on the exact count of unaided catches.** The kit is released exactly when a trial ends with eight or more finds that night. Neither a beetle that you buried nor a hand-fed meal ever counts.
- **The kit's reach is true when it's fed and there's no noise.** For every 5° and each depth, it finds the beetle at every 10 cm up to its reach, and misses the next one in the pit.
- **After a sleep, readiness is within the range that was forecast,** and some day's growth would give each end of the range.
- **The advice says when there's no gold.** If you could bury a beetle, but the kit has no reach in the pit at the chosen depth, the advice is "There's no gold at this depth yet." It suggests a shallower beetle too, unless Shallow is chosen.
- **No new kit is taken without a yes.** It's proved that the step which saves a new kit always follows a yes, for Start over, Rescue another kit and a link. The rest is only tested: that the yes was about that very kit, that a move never saves another kit, and that a new kit shows unasked only when there's no saved game that can be read.
- **A link's value gives a number exactly when it's that number in plain digits,** from 1 to 999999, with no leading zero. Finding that value in the address is only tested.
- **There's always a move to make** until the kit is released, and none afterward.
- **The rules can't panic** in making a move, or in working out the reach, the readiness or a chance, whatever save was loaded.

The proofs stop there. That the page draws and saves the rules' answers is only tested. The compiler does check that just one function writes the save, that only making a move or taking a new kit calls it, and that neither setting a finger's aim nor copying a link does.

These are checked at run time:

- A save is checked as it's loaded. One that can't be read, has too many turns tonight or has a number outside its limits gives a new game with Itri, or with a link's kit. The page then says "Your saved game couldn't be read, so this is a new one.", to a screen reader too, until a move is made or a new kit is taken in any tab. Until then the refused save is left as it is. One that was edited by hand and keeps to those limits is believed.
- A new kit's map is checked against the same limits.

These are only tested:

- The trigonometry that turns a bearing and a distance into a place, and back. The proofs take it on trust, and a test tries it at every place in the pit.
- Exactly what each ear hears, how far off a beetle seems, where the kit steps, how large a lesson's shares are, how much it teaches about neighboring directions, and how few of those are learned in full. A plain model checks these, with games of up to 25 nights for the lessons.
- How readiness and the "° off" figure are worked out.
- That a trial has beetles on every side and at every depth, that noise is even-handed, and that each turn has its own luck, which a reload doesn't change.
- That a day's growth does throw a true map off. The proof only says that it's slight.
- That an untaught map is wrong all over the pit, and that the ear on the side it leans to never falls behind the other.
- That the two chances are within their limits. A lesson's is compared with an exact count of all luck, and a trial's with a thousand real trials for each of six kits. An imagined trial ends just as a real one does with the same luck, and what a find would gain is checked against the plain model.
- That the page's forecasts don't depend on the kit's number or the turn. They're worked out from the ears, map, hunger and lean alone, and are never given the game.
- That the game can be won. A simulated keeper who works at the gold's edge releases each of eight kits within a week, and five lazier keepers do worse.
- That the advice never denies gold that's there, that the page gives it for the chosen depth, and that the advice to hand-feed an empty kit, or to sleep after the last beetle, comes first.
- Links: that a linked kit is the very kit that Start over comes to, what's copied, and the question when there's a saved game. A stand-in plays the browser that won't copy.
- The page: its figures, where a lesson's are put, readiness, the forecasts, the recommended button, the gold and its two edges, the labels, the fan and the holes, the pointer, a finger's aim and the keys, saving, which save counts and the message about a refused one, the questions, the choice of depth, two tabs at once, windows from 320 pixels wide, and a lesson's figures in large type.
- A crash: scripts kill a real Chromium and then open a link, and hold back the save's return to see that nothing is asked or saved before it. The page knows that the save is back because Stet answers no call about a file until then. Stet doesn't promise that, so test/restoring.mjs would fail if it changed.

The message about a refused save is marked as an alert, and a lesson's figures and the answer to "Copy link" as a status, but no screen reader has been tried. Nor has a real phone. Sound is only tested not to break the page, and nobody has listened to it.

## Where the brief was silent

- "The exact count" is read as a threshold that's counted exactly, so eight or more unaided catches release the kit, whatever the other beetles were.
- Bearing and depth are learned, from the lag and the difference in loudness between the ears. The kit knows distance from birth, and can feel how far apart its ears stand, which is how a find teaches it about the directions to each side. This is a game's model, and not a zoologist's.
- The kit wakes with two thirds of a bellyful. A catch adds a third, and any other hunt costs one. At one third it hears worse, and when it's empty it has to be hand-fed, which uses one of the night's beetles, even in a trial.
- If a lesson would spoil the aim at its own bearing, the kit learns the lags just beside that bearing in full, as it heard them, for as few degrees as will do. That's about one find in 400 for a haphazard keeper. The rules judge this by the true lag, which the kit is never told. In a hand-edited save with a decoy, a find still changes nothing 35° or more away, even if the decoy then draws the aim off.
- A trial has to be seen through, and its finds teach like any others. Failing one only costs the night. It goes on behind a question, such as a link's.
- The gold is worked out for a fed kit with no noise, so a beetle near its edge may go either way, and now and then one 40 cm inside is missed more often than not. An unsure kit creeps closer before it digs. So the gold can reach a little farther for a deeper, fainter beetle, and can draw in when a lesson makes the kit bolder. That can cost a nearby beetle nearly all of its chance.
- Luck is fixed by the kit and the night, and a move is saved as it's made, so a reload changes nothing. Without a link, everyone starts with the same kit, Itri, who is kit 2.
- If another tab goes on to a later night or a new kit while this one is asking whether to end the old one, a yes does nothing. A kit is told by its diary as well as its number, so the Itri of a new game is a new kit too. A tab that has missed another's save catches up at its next move, in place of making it.
- After a crash, the page may show an older game for a moment, until the save is put back. A link's question waits for that. So does a move or a new kit, which is dropped if another game comes back.
- An earlier build's save counts only when there's no newer one, readable or not.
- A tab that had read a save before it went bad keeps that kit, with no message, and saves it again at its next move.
- The ears stop at an adult's 150 mm, by night 19 at the latest. Both may grow 7 mm in one sleep.
- A new kit starts with Shallow chosen, in every tab that shows it. Otherwise a tab keeps its choice of depth until it's reloaded, from night to night too.
- A tap just outside the pit counts as its edge, as a click does. A finger that scrolls the page doesn't aim, and a pen buries as a mouse does.
- With very large type on a narrow phone, the caption and the buttons are cut off at the right. That begins at a font of 18 pixels in a window 320 wide, at 21 in one 360 wide, and at 23 in one 390 wide.
- A window up to 960 pixels wide always has its scrollbar, and the page's foot keeps room for figures that go below the picture. Above 600 pixels it keeps none for "Bury here". So if that button takes a row of its own, and you've scrolled to the very foot, the page slips by that row as it goes.
- While the mouse is over the pit, its aim shows in place of a finger's, with no "Bury here". The arrow keys and Enter go on from a finger's aim, and Escape clears it.
- On a phone held sideways, the Diary may open scrolled down.
- Only one kit's diary is kept. So Start over asks first, and so does rescuing another kit after a release. A double click or a held key doesn't answer the question that it opened.
- A link asks about any saved game but its own kit as it was rescued. So `?kit=2` offers a fresh Itri to someone who's raising Itri. A yes saves the new kit at once.
- Once a link's question is answered, or on a first visit once any tab has saved a game, the address loses everything after its path. So a reload carries on with the saved game, and doesn't ask again. Where the page's path begins with two slashes, the link stays, and a reload does ask again.

## The code

- site/src/rules has the rules and their claims, with no vars or views. Begin with game.stet. The forecasts are in forecast.stet.
- site/src/play.stet holds the game and its save, and plays each move out as a series of acts.
- site/src/sharing.stet copies a link, and asks about one that's opened.
- site/src/scene paints the canvas, and site/src/notebook draws the panels beside it.
- test has scripts that drive the built page in Chromium, for what a page test can't do.

The page uses Stet's look, icons, dialogs, shortcuts and data table. It leaves out toasts, since the news under the picture and the message about a refused save both have to stay until the next move, and then go, and a link to copy by hand has to stay in the Diary. It leaves out tooltips, since they belong to an element, and the tag that describes a lesson is about a point on the canvas.
