@import "stet/look";

@palette { color: #2f5f45; gray: warm }

:root {
  --font-heading: "Iowan Old Style", "Palatino Linotype", Palatino, Georgia, "Liberation Serif", serif;
  --font-sign: "Gill Sans", "Gill Sans MT", Arial, "Liberation Sans", sans-serif;
  --ink: #26302a;
  --pencil: #62594a;
  --red: #b5382c;
  --green: #2f5f45;
  --gold: #ffe49a;
  --paper: #fdfaf0;
  --rule: #d8cfb6;
  --lift: 0 1px 2px #3a2d1024, 0 4px 14px #3a2d1014;
}

html, body { background: #efe8d4; color: var(--ink); }

/* The view is cropped to fill its box, so a page that's too tall or too wide would cut the post off. */
.page {
  display: grid;
  grid-template: auto minmax(0, 1fr) / minmax(0, 1fr);
  gap: 10px;
  max-width: clamp(1366px, 207dvh, 1560px);
  height: 100dvh;
  min-height: 660px;
  max-height: min(200px + 66vw, 1060px);
  margin: auto;
  padding: 10px 16px 16px;
  background: none;
  outline: none;
}

.page > main { display: grid; grid-template: minmax(0, 1fr) / minmax(0, 1fr) clamp(320px, 32%, 480px); gap: 14px; }
.outdoors, .satchel { display: grid; grid-template: minmax(0, 1fr) / minmax(0, 1fr); gap: 10px; }

/* On a narrow screen the map goes below the lanes, and the page scrolls. */
@media (width < 900px) {
  .page { height: auto; max-height: none; padding: 6px 10px 16px; }
  .page > main { grid-template: none / minmax(0, 1fr); }
  .outdoors, .satchel { grid-template-rows: none; }
}
