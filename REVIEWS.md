# Reviews

## 2027-01-08, at e45cdc1

I drove the built page in real Chromium, by mouse, touch and keys. I tried 16 odd links, Back and Forward, double presses and held keys, a second tab during a trial, blocked storage, a refused clipboard, a killed browser, and a lesson's figures at 180 window sizes. Three linked kits, played on the page to their release, saved exactly what the rules give outside it, and every sleep kept to its forecast. Through the rules alone, the careful keeper released each of 300 random kits by night 9, and I compared the kit's aim before and after 14,180 finds. I tried no other browser, real phone or screen reader.

### Bugs, worst first

**1. A catch can ruin the kit's aim in the very direction of that catch.**

- Input: on a first visit open `?kit=4`. Bury these, all Shallow and all to the west. Sleep after each night's list, and choose practice at each dusk.
  - Night 1: 50° at 0.9 m, 40° at 1.2 m.
  - Night 2: 25° at 1.6 m twice, 40° at 1.6 m.
  - Night 3: 50° at 1.0 m, 25° at 2.4 m, 50° at 1.4 m, 25° at 2.9 m, 45° at 2.9 m.
  - Night 4: 70° at 2.0 m, twice.
- Right answer: after night 4's catch, Anzar still places that beetle within a few degrees. SPEC.md says that a successful dig "corrects its inner map around that direction". README.md allowed a worse guess only "where the map is still far wrong", and his aim there was exact.
- What it did: the first time, the page says "A find corrects aim 49%" and "Chance of a find: 100%". Anzar places the beetle at 70° west, and it says "Caught! Anzar's map is corrected around 70° west." The same beetle's chance is then 0%, and the notebook goes from 9.8° to 10.3° off. Anzar places it at 90° west, and "dug 69 cm wide".
- It isn't just bad luck, since the forecast with no noise gave 10.3° too. Nor is it only for half-taught kits: a catch in a trial took a kit that was 93% ready from 100% to 0% for that beetle. It's rare, and I saw it only beyond 60° to either side. Of the 14,180 finds, 3 made the aim at their own bearing at least 8° worse.

**2. After a browser's crash, a link can be dropped without a word.**

- Input: on a first visit bury a beetle, and kill Chromium a second later. Start it again, and open `?kit=7`.
- Right answer: "Start over with kit 7?". README.md says that a link asks about any saved game but its own kit as it was rescued.
- What it did: it showed the saved Itri, asked nothing, and took `?kit=7` out of the address. The save was unharmed.

**3. In a tall, narrow window, a lesson's figures move the pit.**

- Input: on a first visit in a window of 600 by 1250, with scrollbars that take up room, move the mouse into the pit. 600 by 1300 and 520 by 1200 do it too.
- Right answer: the picture stays put. README.md says that the pit doesn't move when the figures come or go.
- What it did: the picture shrank from 600 to 585 pixels wide as the figures came.

**4. If the page's path begins with two slashes, a reload asks about the link again.** The author suspected this.

- Input: with a saved game, open `//?kit=7` on a host that serves the page there. Take the new kit, hand-feed it, and reload.
- Right answer: the game carries on. README.md says that a reload doesn't ask again.
- What it did: it asked "Start over with kit 7?" about the Sahel that was being raised.

### For the owner to decide

- **Should a trial wait while a link's question is open?** I opened `?kit=7` over a trial that had just begun, and left the question for a minute. All ten hunts were played and saved behind it, and the kit went home. So the keeper misses the ending, and can't hand-feed meanwhile.
- **Should the gold allow for noise?** The worst that I found was a deep beetle 43 cm inside the gold, which a fed kit finds 27% of the time. The lesson's figures do give that chance, but the Guide warns of luck only near the gold's edge.
