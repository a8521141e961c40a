@import "stet/look";

@palette { color: #7a6ad8 }

:root {
  --font-heading: "Iowan Old Style", "Palatino Linotype", Palatino, Georgia, serif;
  --night: #0f0d22;
  --panel: #1b1836;
  --edge: #353060;
  --ink: #f8eedf;
  --faint: #b7aed0;
  --gold: #ffc878;
  --aqua: #86e6f0;
  --rose: #ff9d9d;
}

html, body { background: var(--night); color: var(--ink) }

button.primary { border-color: transparent; background: var(--gold); color: var(--night) }
button.primary:hover:enabled { background: #ffd99e }

main { padding: 16px; background: none }

.theater { max-width: 960px; border-radius: 16px; overflow: hidden; background: var(--panel) }
.stage { position: relative }
canvas { display: block; width: 100%; height: auto; aspect-ratio: 960 / 620 }
canvas.aiming { cursor: pointer }

.lesson-tag {
  position: absolute;
  display: grid;
  margin: 0;
  padding: 4px 10px;
  translate: -50% calc(-100% - 26px);
  border-radius: 8px;
  background: #0f0d22c8;
  font-size: 0.75rem;
  line-height: 1.35;
  text-align: center;
  white-space: nowrap;
  pointer-events: none;
}

.controls { display: grid; gap: 10px; padding: 14px 20px 16px }
.caption { display: grid; align-content: start; gap: 2px; margin: 0; min-height: 3.2rem; max-width: none }
.caption strong { font: 600 1.3rem/1.25 var(--font-heading) }
.caption span { color: var(--faint) }
.choices { display: flex; flex-wrap: wrap; align-items: center; gap: 8px; min-height: 42px; outline: none }
.choices > button { min-height: 40px }
.depths { margin-right: auto }
.depths button { min-height: 36px }
.depths button[aria-pressed="true"] { background: #4a4180; color: var(--gold) }
.depths small { color: inherit; opacity: 0.75 }

.scoreboard {
  position: absolute;
  inset: 0 0 auto;
  display: flex;
  justify-content: space-between;
  gap: 8px;
  padding: 16px 20px;
  text-shadow: 0 1px 8px #0f0d2280;
  pointer-events: none;
}

.scoreboard :is(h1, p, ol) { margin: 0; padding: 0; color: var(--ink) }
.scoreboard h1 { font-size: 1.75rem }
.tally { display: grid; align-content: start; justify-items: end; gap: 6px }
.beetles { display: flex; gap: 5px; list-style: none }

.beetles li {
  display: grid;
  place-items: center;
  width: 30px;
  height: 30px;
  margin: 0;
  border: 1px solid #c8ffe060;
  border-radius: 50%;
  background: #0f0d2270;
  color: #c8ffe0;
}

.beetles .caught { border-color: var(--gold); background: var(--gold); color: var(--night) }
.beetles .missed { border-color: transparent; color: var(--faint) }
.beetles .hand-fed { border: 1px dashed var(--rose); color: var(--rose) }

.belly { display: flex; align-items: center; gap: 4px; font-size: 0.8rem }
.belly i { width: 18px; height: 7px; border: 1px solid; border-radius: 4px }
.belly i:first-of-type { margin-left: 4px }
.belly i.filled { background: currentColor }
.scoreboard .belly.low { color: var(--rose) }

.trial-count { margin: 0 auto 0 0; color: var(--faint) }
.trial-count b { color: var(--gold); font-size: 1.1rem }

.ending { position: absolute; inset: 60% 0 auto; text-align: center; animation: appear 2s 1s both }
.ending h2 { margin: 0; font: 600 clamp(1.8rem, 5vw, 3.6rem)/1.2 var(--font-heading) }
.ending p { max-width: none; color: var(--gold); font-size: 1.1rem }

@keyframes appear { from { opacity: 0 } }
