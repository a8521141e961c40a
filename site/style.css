@import "stet/look";

@palette { color: #ffc878 }

:root {
  --font-heading: "Iowan Old Style", "Palatino Linotype", Palatino, Georgia, serif;
  --night: #0f0d22;
  --panel: #1b1836;
  --edge: #353060;
  --ink: #f8eedf;
  --faint: #b7aed0;
  --gold: #ffc878;
  --aqua: #86e6f0;
  --rose: #ff9d9d;
}

body { background: var(--night); color: var(--ink) }

main { padding: 16px; background: none }

.theater { max-width: 960px; border-radius: 16px; overflow: hidden; background: var(--panel) }
.stage { position: relative }
canvas { display: block; width: 100%; height: auto; aspect-ratio: 960 / 620 }
h1 { position: absolute; top: 16px; left: 22px }
