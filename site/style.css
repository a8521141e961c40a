@import "stet/look";

@palette { color: #7a6ad8 }

:root {
  --font-heading: "Iowan Old Style", "Palatino Linotype", Palatino, Georgia, serif;
  --night: #0f0d22;
  --panel: #1b1836;
  --edge: #353060;
  --ink: #f8eedf;
  --faint: #b7aed0;
  --gold: #ffc878;
  --aqua: #86e6f0;
  --rose: #ff9d9d;
  --page-margin: 14px;
  --choice-height: 40px;
  --choice-gap: 8px;
}

html, body { background: var(--night); color: var(--ink) }

main.dark {
  --foreground: var(--ink);
  --muted-foreground: var(--faint);
  --background: var(--night);
  --card: var(--panel);
  --popover: var(--panel);
  --border: var(--edge);
  --muted: #2b2750;
  --secondary: #322d5c;
  --accent: #3d376e;
}

h1, h2 { font-family: var(--font-heading) }
button.primary { border-color: transparent; background: var(--gold); color: var(--night) }
button.primary:hover:enabled { background: #ffd99e }

/* The picture is as large as it can be while its controls still fit in the window. */
main {
  display: grid;
  grid-template-columns: minmax(0, max(680px, (100dvh - 166px) * 960 / 620)) 292px;
  place-content: center;
  gap: 14px;
  min-height: 100dvh;
  padding: var(--page-margin);
  background: none;
}

.theater { align-self: start; border-radius: 16px; overflow: hidden; background: var(--panel) }
.stage { position: relative; container-type: inline-size }
canvas { display: block; width: 100%; height: auto; aspect-ratio: 960 / 620 }
canvas.aiming { cursor: pointer }
canvas:focus-visible { outline: 2px solid var(--gold); outline-offset: -7px }

main.dark .forecast { color: var(--gold) }

/* It lies over the sky, so that the sand doesn't move under the pointer when it goes. Above a phone's
   width, its top is set with a lesson's figures, below. */
.refused-save {
  position: absolute;
  inset-inline: 12px;
  width: fit-content;
  margin: 0 auto;
  padding: 6px 14px;
  border: 1px solid var(--rose);
  border-radius: 8px;
  background: var(--night);
  text-align: center;
  pointer-events: none;
}

.controls { display: grid; gap: 10px; padding: 14px 20px 16px }
.caption { display: grid; align-content: start; gap: 2px; margin: 0; min-height: 3.2rem; max-width: none }
.caption strong { font: 600 1.3rem/1.25 var(--font-heading) }
.caption span { color: var(--faint) }
.choices { display: flex; flex-wrap: wrap; align-items: center; gap: var(--choice-gap); min-height: 42px; outline: none }
.choices > button { min-height: var(--choice-height) }
.depths { margin-right: auto }
.depths button { min-height: 36px }
.depths button[aria-pressed="true"] { background: #4a4180; color: var(--gold) }
.depths small { color: inherit; opacity: 0.75 }

.scoreboard {
  position: absolute;
  inset: 0 0 auto;
  display: flex;
  justify-content: space-between;
  gap: 8px;
  padding: 16px 20px;
  text-shadow: 0 1px 8px #0f0d2280;
  pointer-events: none;
}

.scoreboard :is(h1, p, ol) { margin: 0; padding: 0; color: var(--ink) }
/* In a narrow picture the title and the beetles shrink. A lesson's figures, below, count on that. */
.scoreboard h1 { font-size: min(1.75rem, 5cqw - 12px) }
.tally { display: grid; align-content: start; justify-items: end; gap: 6px }
.beetles { display: flex; gap: min(5px, 0.7cqw); list-style: none }

.beetles li {
  display: grid;
  place-items: center;
  width: min(30px, 4cqw);
  height: min(30px, 4cqw);
  margin: 0;
  border: 1px solid #c8ffe060;
  border-radius: 50%;
  background: #0f0d2270;
  color: #c8ffe0;
}

.beetles .caught { border-color: var(--gold); background: var(--gold); color: var(--night) }
.beetles .missed { border-color: transparent; color: var(--faint) }
.beetles .hand-fed { border: 1px dashed var(--rose); color: var(--rose) }

.belly { display: flex; align-items: center; gap: 4px; font-size: 0.8rem }
.belly i { width: 18px; height: 7px; border: 1px solid; border-radius: 4px }
.belly i:first-of-type { margin-left: 4px }
.belly i.filled { background: currentColor }
.scoreboard .belly.low { color: var(--rose) }

#trial-chance { margin: 0 0 0 8px }
.trial-count { margin: 0 auto 0 0; color: var(--faint) }
.trial-count b { color: var(--gold); font-size: 1.1rem }

.ending { position: absolute; inset: 60% 0 auto; text-align: center; animation: appear 2s 1s both }
.ending h2 { margin: 0; font: 600 clamp(1.8rem, 5vw, 3.6rem)/1.2 var(--font-heading) }
.ending p { max-width: none; color: var(--gold); font-size: 1.1rem }

@keyframes appear { from { opacity: 0 } }

.notebook { display: flex; flex-direction: column; gap: 10px }

.notebook > section {
  display: grid;
  flex: auto;
  align-content: space-between;
  gap: 7px;
  padding: 12px 16px;
  border-radius: 16px;
  background: var(--panel);
}

.notebook > section h2 { display: flex; justify-content: space-between; margin: 0; font-size: 1.1rem }
.notebook output { color: var(--gold) }
.notebook > section :is(p, dl) { margin: 0; color: var(--faint); font-size: 0.8rem; line-height: 1.45 }
.notebook section > svg { display: block; width: 100%; max-width: 320px; margin-inline: auto }

.hearing text { fill: var(--faint); font-size: 11px }
.hearing .strong { fill: var(--ink); font-weight: 600 }
.trace { fill: none; stroke: var(--aqua); stroke-width: 1.4; stroke-linejoin: round }
.reading { min-height: 3.5rem }
dl.reading { display: grid; grid-template-columns: 1fr auto; gap: 0 }
.reading :is(dt, dd) { margin: 0; font: inherit }
.reading dd { color: var(--aqua); font-weight: 600; text-align: right }
.reading dd.unsure { color: #e2a8ff }

.inner-map line { stroke: var(--edge) }
.inner-map path { fill: none; stroke: currentColor; stroke-width: 1.5 }
.inner-map circle { fill: currentColor }
.inner-map g > * { transition: d 0.8s, cx 0.8s, cy 0.8s }
.inner-map .true { color: var(--gold) }
.inner-map .near { color: #e79fb4 }
.inner-map .astray { color: #9083e0 }

.gauge { display: grid; grid-template-columns: 4rem 1fr 2.6rem; align-items: center; font-size: 0.8rem }
.gauge div { height: 8px; border-radius: 4px; background: var(--edge); overflow: hidden }
.gauge i { display: block; height: 100%; background: var(--gold); transition: width 0.8s }
.gauge b { text-align: right }

.tools { display: flex; grid-column: 1 / -1; gap: 6px }

.tools button {
  flex: 1;
  flex-direction: column;
  gap: 2px;
  height: auto;
  padding: 7px 0 5px;
  border-radius: 12px;
  background: var(--panel);
  font-size: 0.75rem;
}

.tools button svg { width: 17px; height: 17px; margin: 0 }
.tools button:hover { background: var(--muted) }
.tools button[aria-pressed="true"] { background: #4a4180; color: var(--gold) }

dialog.leaf { width: min(44rem, 100vw - 24px); max-width: none }
.leaf h2 { font-size: 1.5rem; outline: none }
.leaf dl.shortcuts { display: grid; grid-template-columns: repeat(auto-fit, minmax(10rem, 1fr)); gap: 0 24px }
.kit-link { display: flex; flex-wrap: wrap; align-items: center; gap: 8px 12px }
.kit-link p { margin: 0; color: var(--faint) }
.kit-link code { color: var(--ink); overflow-wrap: anywhere; user-select: all }
.guide { display: grid; gap: 12px; padding: 0 }
.guide li { display: flex; gap: 14px; margin: 0 }
.guide svg { flex: none; width: 22px; height: 22px; color: var(--gold) }
.guide p { max-width: none; margin: 0; color: var(--faint) }
.guide b { color: var(--ink) }

@media (min-width: 961px) and (max-height: 745px) {
  .notebook { gap: 6px }
  .notebook > section { gap: 3px; padding-block: 8px }
}

@media (max-width: 960px) {
  main { grid-template-columns: minmax(0, 1fr); align-content: start }
  .notebook { display: grid; grid-template-columns: repeat(auto-fit, minmax(230px, 1fr)) }
}

/* On a phone the sky is too small to write on, so the scoreboard goes above it. */
@media (max-width: 600px) {
  main { padding: 0 0 var(--page-margin) }
  .theater { border-radius: 0 }
  .notebook { padding-inline: 12px }
  .stage { margin-top: 92px }
  .scoreboard { top: -92px; flex-direction: column; gap: 10px; padding: 14px 12px }
  .scoreboard hgroup, .tally { display: flex; flex-direction: row; align-items: center; justify-content: space-between }
  .scoreboard h1 { font-size: 1.25rem }
  .beetles { gap: 2px }
  .beetles li { width: min(21px, 5.5vw); height: min(21px, 5.5vw) }
  .beetles svg { width: 13px; height: 13px }
  .belly { font-size: 0.7rem }
  .belly i { width: 8px }
  .refused-save { top: 4px; padding: 3px 8px; font-size: 0.8rem; line-height: 1.3 }
  .controls { padding-inline: 12px }
  .caption { min-height: 5.6rem }
  .caption strong { font-size: 1.1rem }
  .depths, .trial-count { width: 100% }
  #trial-chance { width: 100%; margin: 0; text-align: center }
  .choices button { flex: 1; padding-inline: 3px }
  .choices .bury { flex-basis: 100%; order: -1 }
}

/* A lesson's figures
   They go below the picture, unless the sky has room for them, and the pit mustn't move as they come
   and go. All of that is here. After a change, run test/large_type.mjs and test/steady_pit.mjs. */

main {
  /* LessonFigures, in stage.stet, has four lines. Each is the font size below times its line height,
     rounded up to 1.15rem, and 16px is the padding. If this came out too short, the figures would
     outgrow the room that's kept for them. */
  --figure-lines: 4;
  --figures-height: calc(var(--figure-lines) * 1.15rem + 16px);
}

/* The longest line, "A find corrects…", needs a window of about 15em, and more in a wider typeface.
   Under 18em it's allowed to wrap, so longer words would need a larger number. */
@media (width < 18em) { main { --figure-lines: 5 } }

.lesson-figures {
  display: grid;
  align-content: center;
  min-height: var(--figures-height);
  margin: 0;
  padding: 8px 4px;
  background: #0f0d22c8;
  font-size: 0.85rem;
  line-height: 1.35;
  text-align: center;
  pointer-events: none;
}

/* While they're away, the page's foot keeps their room. If its length changed, the pit could move. */
main:not(:has(.lesson-figures)) .notebook { margin-bottom: var(--figures-height) }

/* On a phone, a finger's aim also brings Bury here, in a row of its own. */
@media (max-width: 600px) {
  main:not(:has(.bury)) { padding-bottom: calc(var(--page-margin) + var(--choice-height) + var(--choice-gap)) }
}

/* Bury here may add a row above that width too, and a scrollbar that came with it would narrow the
   picture. */
@media (max-width: 960px) { html { overflow-y: scroll } }

/* In the sky they begin at 1cqw and are about 4.55rem high, so this message goes just under them. */
@media (width > 600px) { .refused-save { top: calc(1cqw + 5rem) } }

/* The sky is tried in two columns, and in one that isn't a phone's. A phone's sky is too small, or
   scrolled out of sight if it's held sideways. 37.5em is the phone's 600px at the usual font of 16px,
   so that larger type asks for a wider window. */
@media (width > 960px), (width > 600px) and (width > 37.5em) and (height > 500px) {
  /* No room has to be kept here. The figures are in the sky, or else the notebook is beside them and
     is the longer column. */
  .lesson-figures { min-height: 0 }
  main:not(:has(.lesson-figures)) .notebook { margin-bottom: 0 }

  /* At 16px, 34.75rem is 556px. That's the picture in a window of 601px, less two page margins and a
     17px scrollbar, and the figures only just fit there between the title and six beetles. Wider
     figures, title or beetles would need more. Wider margins would need less, or a window of 37.5em
     would have the figures below the picture with no room kept for them. */
  @container (width >= 34.75rem) {
    /* The kit can stray outside the pit, but even a grown one's ears never reach the top of the sky. */
    .lesson-figures {
      position: absolute;
      top: 1cqw;
      left: 50%;
      padding: 4px 10px;
      translate: -50%;
      border-radius: 8px;
      font-size: 0.75rem;
      white-space: nowrap;
    }

    /* This is the title's usual size, with its 12px in rem, so that it makes way for larger type. */
    .scoreboard h1 { font-size: min(1.75rem, 5cqw - 0.75rem) }
  }
}
