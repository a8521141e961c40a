@import "stet/look";

@palette { color: #ffc878 }

:root {
  --font-heading: "Iowan Old Style", "Palatino Linotype", Palatino, Georgia, serif;
  --night: #0f0d22;
  --panel: #1b1836;
  --edge: #353060;
  --ink: #f8eedf;
  --faint: #b7aed0;
  --gold: #ffc878;
  --aqua: #86e6f0;
  --rose: #ff9d9d;
}

html, body { background: var(--night); color: var(--ink) }

main { padding: 16px; background: none }

.theater { max-width: 960px; border-radius: 16px; overflow: hidden; background: var(--panel) }
.stage { position: relative }
canvas { display: block; width: 100%; height: auto; aspect-ratio: 960 / 620 }
h1 { position: absolute; top: 16px; left: 22px }
canvas.aiming { cursor: pointer }

.lesson-tag {
  position: absolute;
  display: grid;
  margin: 0;
  padding: 4px 10px;
  translate: -50% calc(-100% - 26px);
  border-radius: 8px;
  background: #0f0d22c8;
  font-size: 0.75rem;
  line-height: 1.35;
  text-align: center;
  white-space: nowrap;
  pointer-events: none;
}

.controls { display: grid; gap: 10px; padding: 14px 20px 16px }
.caption { display: grid; align-content: start; gap: 2px; margin: 0; min-height: 3.2rem; max-width: none }
.caption strong { font: 600 1.3rem/1.25 var(--font-heading) }
.caption span { color: var(--faint) }
