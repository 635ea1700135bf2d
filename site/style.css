@import "stet/look";

@palette { color: #2f5f45; gray: warm }

:root {
  --font-heading: "Iowan Old Style", "Palatino Linotype", Palatino, Georgia, "Liberation Serif", serif;
  --font-sign: "Gill Sans", "Gill Sans MT", Arial, "Liberation Sans", sans-serif;
  --ink: #26302a;
  --pencil: #62594a;
  --red: #b5382c;
  --green: #2f5f45;
  --blue: #2b74b1;
  --dark-blue: #1d4f7a;
  --gold: #ffe49a;
  --slate: #37424c;
  --paper: #fdfaf0;
  --rule: #d8cfb6;
  --lift: 0 1px 2px #3a2d1024, 0 4px 14px #3a2d1014;
}

html, body { background: #efe8d4; color: var(--ink); }
body { container: window / inline-size; }

/* The view is cropped to fill its box, so a page that's too tall or too wide would cut the post off. */
.page {
  display: grid;
  grid-template: auto minmax(0, 1fr) / minmax(0, 1fr);
  gap: 10px;
  max-width: clamp(1366px, 207dvh, 1560px);
  height: 100dvh;
  min-height: 660px;
  max-height: min(200px + 66vw, 1060px);
  margin: auto;
  padding: 10px 16px 16px;
  background: none;
  outline: none;
}

.page > main { display: grid; grid-template: minmax(0, 1fr) / minmax(0, 1fr) clamp(320px, 32%, 480px); gap: 14px; }
.outdoors, .satchel { display: grid; grid-template: minmax(0, 1fr) / minmax(0, 1fr); gap: 10px; }

/* On a narrow screen the map goes below the lanes, and the page scrolls. */
@media (width < 900px) {
  .page { height: auto; max-height: none; padding: 6px 10px 16px; }
  .page > main { grid-template: none / minmax(0, 1fr); }
  .outdoors, .satchel { grid-template-rows: none; }

  /* Where the page would fit, large text could bring in a scroll bar, and that would narrow the map. */
  @media (height > 1000px) {
    html { overflow-y: scroll; }
  }
}

/*
 * This query holds just when the browser's font size is over the usual 16. The picture and the map
 * then have sizes of their own, in place of what the text leaves over, and the page scrolls.
 */
@container window (width < calc((1rem - 16px) * 100000)) {
  .page { height: auto; min-height: 0; max-height: none; }

  .page :is(.outdoors, .satchel) {
    container-type: inline-size;
    grid-template-rows: none;
    align-content: start;
  }

  .page .outdoors {
    .stage { height: clamp(56cqw, max(100dvh - 19rem, 380px), 82cqw); }
    .where { inset: 6px auto auto 6px; padding: 2px 10px; }
    .controls .go { flex: 0 1 11.5em; min-width: 0; padding-inline: 4px; }
    .post-bar, .tools { flex-wrap: wrap; }
    .prompt { flex-basis: 20em; }
    .tools button { flex: auto; padding-inline: 6px; }

    /* There are as many cards to a row as have room for the longest name and its figure. */
    .lanes { row-gap: 0.75rem; margin-top: 0.25rem; }
    @container (width < calc(30rem + 220px)) {
      .lanes { display: grid; grid-template-columns: 1fr 1fr; }
      .lanes li { max-width: none; }
    }

    @container (width < calc(14.5rem + 70px)) {
      .lanes { grid-template-columns: 1fr; }
    }
  }

  .page .satchel {
    /* It's tall enough for the sheet at its largest, and for a title of two lines. */
    .map { --strip: 3.25rem; height: calc(min(92cqw, 444px) + var(--strip)); }
    .call, .notebook header { flex-wrap: wrap; }
    .call p { flex-basis: 8em; }
    .notebook li { grid-template-columns: minmax(0, min(7.2em, 48%)) minmax(0, 1fr); }
  }

  /* A scroll bar takes nothing from the map's width. */
  @media (width >= 900px) {
    .page > main { grid-template-columns: minmax(0, 1fr) clamp(320px, 32vw, 480px); }
  }
}

/*
 * A phone that's held sideways has the picture on the left, and every button beside it. The longest
 * phones are as wide as a small desktop window, so those are told apart by their touch screens.
 */
@media (height < 500px) and (width >= 560px) and (width >= 35em) and ((width < 900px) or (pointer: coarse)) {
  .page {
    --side: max(272px, 17rem);

    /*
     * The picture is kept between a square and about twice as wide, or it would cut the post off.
     * On the lowest screens the foreground runs off the bottom, so that the lettering stays readable.
     */
    --picture-height: clamp(240px, 100dvh - 54px, 100vw - var(--side) - 30px);
    gap: 2px;
    max-width: calc(1.9 * var(--picture-height) + var(--side) + 30px);
    height: auto;
    min-height: 0;
    max-height: none;
    padding: 0 10px 16px;
  }

  .page > header {
    flex-wrap: nowrap;
    gap: 12px;
    min-height: 44px;

    h1 { font-size: 1.05rem; white-space: nowrap; }
    .tally { order: 0; width: auto; font-size: 0.78rem; line-height: 1.1; }
    .wide-only { display: none; }
  }

  .page > main { grid-template: none / minmax(0, 1fr); }

  .page .outdoors {
    grid-template: none / minmax(0, 1fr) var(--side);

    .stage { height: var(--picture-height); }
    .where { inset: 6px auto auto 6px; padding: 3px 10px; font-size: 0.8rem; }
    .compass { inset: 6px 6px auto auto; width: 38px; }

    /* The controls leave the picture, for the room that's kept for them at the top of the post's bar. */
    .stage:has(.controls) { overflow: visible; }
    .lane-view { border-radius: inherit; }
    .controls { inset: 0 auto auto calc(100% + 10px); width: var(--side); }
    .controls .go { flex: 1; min-width: 0; }
    .post-bar { flex-flow: column-reverse; align-items: stretch; justify-content: start; padding-top: 52px; }
    .prompt { flex: none; font-size: 0.9rem; }
    .tools button { flex: auto; min-width: 0; height: max(50px, 3.125rem); padding: 0 6px; }
    .lanes { grid-column: 1 / -1; }

    .report { align-content: center; padding: 8px 12px; }
    .report h2 { font-size: 1.25rem; }
    .report p { font-size: 0.95rem; line-height: 1.3; }
  }

  /* The notes go beside the map, so that both can be seen at once. */
  .page .satchel {
    grid-template: minmax(0, 1fr) auto / repeat(2, minmax(0, 1fr));

    .map { grid-area: 1 / 1 / span 2; height: calc(max(100dvh - 68px, 260px) + var(--strip)); }
    .leaves { grid-row: span 2; }
  }
}
