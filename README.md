# A Fennec Goes Home

In this small game you teach an orphaned desert fox to find buried beetles by ear, so that it can go back to the wild. The kit learns only from the beetles that it finds, and its growing ears keep throwing old lessons off. You have six beetles a night to practice with. At any dusk you can hold a trial instead, and the kit goes home if it catches eight of ten wild beetles unaided.

## Start it, and give a first lesson

You need Stet, and Node 22.15 or later. Run this, and open http://127.0.0.1:8080.

    stet run --watch

1. On a first visit you meet Itri. The notebook says that her aim is 17.3° off, and that she's 0% ready. The patch of *gold* on the sand is where she can find a beetle so far.
2. Press Tab to reach the sand, and then Space to aim. The lesson's *figures* appear:

       straight ahead, 1.2 m
       A find corrects aim 24%, depth 8%
       Chance of a find: 100%
       If found: 3% ready, 16.4° off

3. Press Space again to bury the beetle. A *fan* shows where Itri thinks the rustle came from, and then she digs. The page says "Caught! Itri's map is corrected straight ahead.", and the notebook now says 16.3° off and 4%. Noise in the rustle accounts for the difference.

You can also choose a depth and click the sand. Far beetles teach aim and deep ones teach depth, so the best lessons are just inside the gold's edge. The page's Guide has the rest, and the keys.

## What is proved, and what is only tested

The rules of digging, learning, hunger, growth and release are proved, for every move on every night. It's also proved that the rules can't panic in making a move or in working out the gold, the readiness or a chance, whatever save was loaded. The exact sums, the accuracy of the chances, and all that the page draws and saves are only tested.

Each subject below says which of its rules are which. Anything else there is a definition, a choice or a known limit.

    stet prove          # proves the claims
    stet test --scripts # runs the tests, which also need Chromium

Stet's pages are experimental, and this one has been tried only in Chromium. No real phone or screen reader has been tried, and it isn't made for high-contrast themes. Sound is only tested not to break the page, and nobody has listened to it.

## Hearing and digging

The kit tells a rustle's bearing by its *lag*, which is how much sooner one ear hears it, and its depth by the difference in loudness. It knows distance from birth. For each direction, its *map* remembers the lag to expect, a sense of depth, and how much it doubts itself. This is a game's model, and not a zoologist's.

These are proved:

- The kit digs at its best estimate from its last listen, made with tonight's ears, map and hunger. It turns from straight ahead until its map gets to the lag that it heard, and takes the best fit so far, so a more easterly lag is never placed farther west. The depth is the whole centimeter that best fits the loudness.
- Its fan is its doubt plus the sound's blur, and narrows to 70% of that at the second rustle and 50% at the third. It digs exactly when the fan is within ±10°. Otherwise it moves to listen again, or after the third rustle gives up.
- A *find* is a hole within 22 cm of the beetle that stops no more than 4 cm short.

These are only tested:

- The trigonometry, which the proofs take on trust, is right at every place in the pit.
- What each ear hears, how far off a beetle seems and where the kit steps all match a plain model.
- Noise is even-handed, and each turn has its own luck. The kit and the night fix that luck, so a reload doesn't change it.

## Lessons

The kit can feel how far apart its ears stand, which is how a find teaches it about the directions to each side. If a lesson would spoil the aim at its own bearing, the kit also learns the lags just beside that bearing *by heart*, as it heard them, for as few degrees as will do. The rules judge this by the true lag, which the kit is never told. A haphazard keeper sees it in about one find in 400.

These are proved:

- Only a find corrects the map. A miss, a hand-fed meal and a sleep all leave it as it was.
- A find changes nothing 35° or more away. At the beetle's bearing, the lag and the sense of depth move toward what was heard, and the doubt falls, each by a share that depends only on the beetle's distance and depth. Nowhere does the doubt grow.
- A find never makes a memory worse, beyond a little noise, even when the kit is hungry. Each remembered lag ends within 4.5° of the truth, or else no farther from it than before, and nearer if it's within 30° of the beetle. Each sense of depth ends within 7%, or else no farther.
- A find doesn't spoil the aim at its own bearing, unless the map has a decoy. A noiseless rustle from there is then placed within 6° of it, or else no farther off than before. Nothing is promised of the aim at other bearings.

A *decoy* is a memory that the kit turns past while still 35° or more short of the beetle, and that sounds within 6° of it to a rescued kit's ears. If a hand-edited save has one, the rule about 35° still comes first, even if the aim is drawn off.

These are only tested:

- Play never makes a decoy.
- An untaught map is wrong all over the pit.
- A lesson's shares, at its own bearing and beside it, and how little is learned by heart all match the plain model, in games of up to 25 nights.

## Hunger

It's proved that the kit wakes with two thirds of a bellyful. A catch adds a third, any other hunt costs one, and hand-feeding fills it. At one third every rustle is less distinct, and an empty kit can't hunt until it's hand-fed.

## Growth

It's proved that in each sleep the ear on the side that the kit leans to grows 7 to 9 mm, and the other 5 to 7, until each is an adult's 150 mm. So both may grow 7 mm, and both stop by night 19. It's also proved that this shifts any lag in the pit by less than 6°, and how deep a beetle sounds by less than 5%.

It's only tested that growth does throw a true map off, and that the ear on the leaning side never falls behind the other.

## Nights, trials and release

The brief's "exact count" is read as a threshold that's counted exactly, whatever the other beetles were. A trial's finds teach like any others, and failing one only costs the night.

These are proved:

- You choose practice or a trial only at dusk, and can't change it. Nothing can be buried in a trial, and no move ends one before its tenth beetle.
- Each hunt or hand-fed meal uses up one beetle, even in a trial, and goes in the diary, which no move rewrites.
- The kit is released exactly when a trial ends with eight or more finds that night. Neither a beetle that you buried nor a hand-fed meal ever counts.
- There's always a move to make until the kit is released, and none afterward.

These are only tested:

- A trial has beetles on every side and at every depth.
- A trial goes on by itself after a reload, and behind a question such as a link's.
- The game can be won. A simulated keeper who works at the gold's edge releases each of eight kits within a week, and five lazier keepers do worse.

## The gold and the advice

The gold shows the kit's *reach*, which is how far out it finds beetles when it's fed and there's no noise. So a beetle near the edge may go either way, and now and then one 40 cm inside is missed more often than not. An unsure kit creeps closer before it digs, so the gold can reach a little farther for a deeper, fainter beetle. It can also draw in when a lesson makes the kit bolder, which can cost a nearby beetle nearly all of its chance.

These are proved:

- For every 5° and each depth, the kit finds the beetle at every 10 cm up to its reach, and misses the next one in the pit.
- If you could bury a beetle, but the kit has no reach in the pit at the chosen depth, the advice is "There's no gold at this depth yet." It suggests a shallower beetle too, unless Shallow is chosen.

These are only tested:

- *Readiness* is the share of the wild beetles' ground that's gold, and "° off" is the aim's mean error.
- The advice never denies gold that's there, and is for the chosen depth. The advice to hand-feed an empty kit, or to sleep after the last beetle, comes first.
- Where there's no gold, the pit shows no edge, solid or dashed.

## Forecasts

- **A lesson's figures** show when you aim a beetle that you could bury. The chance of a find is the share of all possible luck with which the kit, as hungry as it is, finds it. "If found" gives the notebook as it would be after a find with no noise, and a dashed line shows where the gold's edge would then be.
- **"After a sleep"** shows until the kit is released. It's the least and the most readiness that today's map could have tomorrow.
- **The chance of going home** shows at dusk. It's the share of all possible trials that the kit would pass, learning from its finds, going hungry from its misses, and hand-fed only when it's empty. "Hold the trial" is recommended exactly when it's 50% or more.

The two chances are estimates in whole percents, so 0% and 100% aren't promises. A lesson is tried with 1,005 evenly spread lucks, and a trial is imagined 800 times, the same for every kit. The other forecasts are exact.

It's proved that readiness after a sleep is within the range that was forecast, and that some day's growth would give each end of the range. The rest is only tested:

- A lesson's chance is within 5 points of an exact count of all luck, and "If found" matches the plain model.
- A trial's chance is within 10 points of a thousand real trials, for each of six kits. An imagined trial ends just as a real one does with the same luck.
- Forecasts never know the luck to come. They're worked out from the ears, map, hunger and lean alone, and are never given the game, so they don't depend on the kit's number or the turn.
- Weighing a lesson or a trial makes no move and writes no save.

## Aiming

The compiler checks that setting a finger's aim can't write the save. The rest is only tested:

- A finger only aims. A tap in the pit sets the aim, and "Bury here" buries that beetle, once. A tap does nothing when you can't bury, and a finger that scrolls the page doesn't aim.
- A tap outside the pit clears the aim, and so does any move or new kit, in any tab.
- While the mouse is over the pit, its aim shows in place of a finger's, with no "Bury here". The arrow keys and Enter go on from a finger's aim, and Escape clears it.
- A new kit starts with Shallow chosen, in every tab that shows it. Otherwise a tab keeps its choice of depth until it's reloaded, from night to night too.

A tap or a click just outside the pit counts as its edge, and a pen buries as a mouse does.

## The page's layout

A *phone* is a window up to 600 pixels wide, or up to 960 wide and 500 high. These are only tested, in windows from 320 pixels wide:

- With the browser's font at 16 to 24 pixels, a lesson's figures are clear of the pit, the kit, the title, the night, the beetles and the belly. They're at the top of the sky, or below the picture on a phone and where large type leaves the sky no room. They're marked as a status.
- The pit doesn't move as the figures come and go, even with scrollbars that take up room. The page's foot keeps room for them, and a window up to 960 pixels wide always has its scrollbar.
- The pit's labels are at least 10 pixels high.

These limits are known:

- With very large type on a narrow phone, the caption and the buttons are cut off at the right. That begins at a font of 18 pixels in a window 320 wide, at 21 in one 360 wide, and at 23 in one 390 wide.
- Above 600 pixels, no room is kept for "Bury here". If it takes a row of its own and you've scrolled to the very foot, the page slips by that row as it goes.
- On a phone held sideways, the Diary may open scrolled down.

## Saving

The game is saved in the browser. The compiler checks that just one function writes the save, and that only making a move or taking a new kit calls it.

A save is checked each time it's loaded. It's refused if it can't be read, has too many turns tonight or has a number outside its limits, and a new kit's map is checked against the same limits. A save that was edited by hand and keeps to them is believed.

These are only tested:

- A move is saved as it's made, so a reload can't take it back. A first visit saves nothing until a move.
- An earlier build's save counts only when there's no newer one, readable or not.
- A refused save gives the game of a first visit. The page then says "Your saved game couldn't be read, so this is a new one.", as an alert, until a move is made or a new kit is taken in any tab. Until then the refused save is left as it is.
- A tab that had read a save before it went bad keeps that kit, with no message, and saves it again at its next move.
- A tab that has missed another's save catches up at its next move, in place of making it.
- After a crash, the page may show an older game for a moment, until the save is put back. A link's question waits for that. So does a move or a new kit, which is dropped if another game comes back.

The page knows that the save is back because Stet answers no call about a file until then. Stet doesn't promise that, so test/restoring.mjs would fail if it changed.

## Taking a new kit

Without a link, everyone starts with Itri, who is kit 2, and the kit after any other has the next number. Only one kit's diary is kept, so Start over, Rescue another kit and a link all ask first.

It's proved that the step which saves a new kit always follows a yes. The rest is only tested:

- A yes saves the new kit at once, and a no keeps the old one. A double click or a held key doesn't answer the question that it opened.
- If another tab goes on to a new kit or a later night while this one is asking whether to end the old one, a yes does nothing.
- A kit is told by its diary as well as its number, so the Itri of a new game is a new kit too.
- A move never saves another kit, and a new kit shows unasked only when there's no saved game that can be read.

## Sending a kit to a friend

It's proved that a link's value gives a number exactly when it's that number in plain digits, from 1 to 999999, with no leading zero. The compiler checks that copying a link can't write the save. The rest is only tested:

- The Diary gives the kit's number. If a link can hold it, "Copy link" copies the page's own address, with `?kit=7` in place of anything after its path. That makes no move.
- If the browser won't copy it, which a stand-in tests, the Diary shows the link to copy by hand. Either answer is marked as a status.
- A link carries nothing of how the kit was raised. It gives everyone the very kit that Start over would come to, untaught and on night 1.
- Any other value is ignored, with no message, and so is the rest of the address. If `kit` comes twice, only the first is read.
- A link asks about any saved game but its own kit as it was rescued, and names the kit that would be lost. So `?kit=2` offers a fresh Itri to someone who's raising Itri.
- Once the question is answered, or on a first visit once any tab has saved a game, the address loses everything after its path. So a reload doesn't ask again.

Where the page's path begins with two slashes, the link stays, and a reload does ask.

## The code

- site/src/rules has the rules and their claims, with no vars or views. Begin with game.stet.
- In site/src, saving.stet holds the game, and play.stet plays each move out as a series of acts.
- site/src/scene paints the canvas, and site/src/notebook draws the panels beside it.
- The tests share helpers.tests and rules/games.tests, and the plain model is rules/model.tests.
- test has scripts that drive the built page in Chromium, for what a page test can't do, such as killing the browser.

The page uses Stet's look, icons, dialogs, shortcuts and data table. It leaves out toasts, since its messages have to stay in place, and tooltips, since a lesson's figures are about a point on the canvas and not an element.
