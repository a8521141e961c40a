# Reviews

Bugs 1, 2, 3, 5 and 6 below have been fixed. The owner has settled bug 4 and the questions, and README.md gives the answers.

## 2027-01-08, at e45cdc1

I drove the built page in real Chromium, by mouse, touch and keys. I tried 16 odd links, Back and Forward, double presses and held keys, a second tab during a trial, blocked storage, a refused clipboard, a killed browser, and a lesson's figures at 180 window sizes. Three linked kits, played on the page to their release, saved exactly what the rules give outside it, and every sleep kept to its forecast. Through the rules alone, the careful keeper released each of 300 random kits by night 9, and I compared the kit's aim before and after 14,180 finds. I tried no other browser, real phone or screen reader.

### Bugs, worst first

**1. A catch can ruin the kit's aim in the very direction of that catch.**

- Input: on a first visit open `?kit=4`. Bury these, all Shallow and all to the west. Sleep after each night's list, and choose practice at each dusk.
  - Night 1: 50° at 0.9 m, 40° at 1.2 m.
  - Night 2: 25° at 1.6 m twice, 40° at 1.6 m.
  - Night 3: 50° at 1.0 m, 25° at 2.4 m, 50° at 1.4 m, 25° at 2.9 m, 45° at 2.9 m.
  - Night 4: 70° at 2.0 m, twice.
- Right answer: after night 4's catch, Anzar still places that beetle within a few degrees. SPEC.md says that a successful dig "corrects its inner map around that direction". README.md allowed a worse guess only "where the map is still far wrong", and his aim there was exact.
- What it did: the first time, the page says "A find corrects aim 49%" and "Chance of a find: 100%". Anzar places the beetle at 70° west, and it says "Caught! Anzar's map is corrected around 70° west." The same beetle's chance is then 0%, and the notebook goes from 9.8° to 10.3° off. Anzar places it at 90° west, and "dug 69 cm wide".
- It isn't just bad luck, since the forecast with no noise gave 10.3° too. Nor is it only for half-taught kits: a catch in a trial took a kit that was 93% ready from 100% to 0% for that beetle. It's rare, and I saw it only beyond 60° to either side. Of the 14,180 finds, 3 made the aim at their own bearing at least 8° worse.

**2. After a browser's crash, a link can be dropped without a word.**

- Input: on a first visit bury a beetle, and kill Chromium a second later. Start it again, and open `?kit=7`.
- Right answer: "Start over with kit 7?". README.md says that a link asks about any saved game but its own kit as it was rescued.
- What it did: it showed the saved Itri, asked nothing, and took `?kit=7` out of the address. The save was unharmed.

**3. In a tall, narrow window, a lesson's figures move the pit.**

- Input: on a first visit in a window of 600 by 1250, with scrollbars that take up room, move the mouse into the pit. 600 by 1300 and 520 by 1200 do it too.
- Right answer: the picture stays put. README.md says that the pit doesn't move when the figures come or go.
- What it did: the picture shrank from 600 to 585 pixels wide as the figures came.

**4. If the page's path begins with two slashes, a reload asks about the link again.** The author suspected this.

- Input: with a saved game, open `//?kit=7` on a host that serves the page there. Take the new kit, hand-feed it, and reload.
- Right answer: the game carries on. README.md says that a reload doesn't ask again.
- What it did: it asked "Start over with kit 7?" about the Sahel that was being raised.

### For the owner to decide

- **Should a trial wait while a link's question is open?** I opened `?kit=7` over a trial that had just begun, and left the question for a minute. All ten hunts were played and saved behind it, and the kit went home. So the keeper misses the ending, and can't hand-feed meanwhile.
- **Should the gold allow for noise?** The worst that I found was a deep beetle 43 cm inside the gold, which a fed kit finds 27% of the time. The lesson's figures do give that chance, but the Guide warns of luck only near the gold's edge.

## 2027-01-08, a second look, at c64f0cf

I looked where the review above didn't. The code is the same, so its bugs still stand, and mine are numbered on from them. I found two small ones, and no lost save or wrong count.

On the built page in real Chromium, I tried double clicks and taps where a button gives way to the sand or to another button, shortcuts behind a question and with Caps Lock or Shift, 13 more odd addresses, pasting a link that was copied over plain HTTP, a diary of 2,000 nights, a slow processor, large type and forced colors. I also killed the browser just after leaving a trial for a new kit, and reopened it slowly, in two tabs, or with an early reload. The newest save came back all ten times. Through the rules alone, 5,301 uncertain lessons' chances were all within 2 points of an exact count, each of 20,000 kits still had gold after 19 nights of neglect, and none of 39,317 finds cost 5 points of readiness. I tried no other browser, real phone or screen reader.

### Bugs, worst first

**5. After a browser's crash, a link can ask about the wrong kit, and then ignore a yes.** It's close to bug 2, but here the question does come.

- Input: on a first visit bury a beetle, and wait ten seconds. Start over, which gives Tiziri, and kill Chromium a second or two later. Start it again, open `?kit=7`, and press "Take a new kit".
- Right answer: the question names Tiziri, who is the saved kit, and the yes gives Sahel. README.md says of a link that "a yes saves the new kit at once". It excuses that only when another tab has gone on, and there was no other tab.
- What it did: with Tiziri on the page, it said "your diary of Itri won't be kept". The yes left Tiziri there, with no message, and took `?kit=7` out of the address. The save was unharmed. It did so three times out of three.

**6. With large type in a narrow window, a lesson's figures cover the kit and run into other words.**

- Input: set Chromium's font size to 24 pixels, which is its "Very large". In a window of 640 by 900, aim straight ahead at 1.5 m, on night 1 and again on night 5.
- Right answer: the figures are clear of the kit, as README.md says, and can be read.
- What it did: on both nights "A find corrects" and "Practice" were printed over each other, and the figures ran under the first beetle. On night 5 they also covered the tips of Itri's ears.

### For the owner to decide

- **Should an easy catch be able to spoil a sure find?** README.md says that the gold "can draw in a little when a lesson makes the kit bolder". That can cost nearly all of a beetle's chance, even on night 1 and in the middle of the pit. Open `?kit=79`, and bury Shallow at 0.8 m, at 10° east and then at 5° west. The second catch takes the chance for Shallow at 25° east and 1.0 m from 100% to 6%, while at 1.2 m it's still 57%. Unlike bug 1, the aim there got better. Through the rules, I saw falls of 60 points or more in over a hundred of 1,500 games.
- **Should the Diary open at its top on a phone held sideways?** At 740 by 340 it opens scrolled down, with the kit's name and number out of sight, and only a sliver of "Copy link" showing. Scrolling up finds them.
- **Should the page suit a high-contrast theme?** With light forced colors, "West" and "East" in the notebook are cream on white and can hardly be seen, and the three readiness bars vanish, though their figures stay.
