@import "stet/look";

@palette { color: #2f5f45; gray: warm }

:root {
  --font-heading: "Iowan Old Style", "Palatino Linotype", Palatino, Georgia, "Liberation Serif", serif;
  --font-sign: "Gill Sans", "Gill Sans MT", Arial, "Liberation Sans", sans-serif;
  --ink: #26302a;
  --pencil: #62594a;
  --red: #b5382c;
  --green: #2f5f45;
  --blue: #2b74b1;
  --dark-blue: #1d4f7a;
  --gold: #ffe49a;
  --slate: #37424c;
  --paper: #fdfaf0;
  --rule: #d8cfb6;
  --lift: 0 1px 2px #3a2d1024, 0 4px 14px #3a2d1014;
}

html, body { background: #efe8d4; color: var(--ink); }

/*
 * There are four layouts. Each one builds on those before it that also apply, so the last one wins.
 *
 *   Wide        Always. The map is beside the lanes, and the page fills the window.
 *   Narrow      The window is under 900px wide. The map is below the lanes, and the page scrolls.
 *   Large text  The browser's font size is over 16. The page scrolls, to give the text room.
 *   Sideways    A phone is held sideways. The buttons are beside the picture.
 *
 * This sheet says when each applies, where the panels go, and how high the picture and the map are.
 * Nothing else sets `--picture-height` or `--map-height`.
 *
 * What a layout does inside a panel is at the end of that panel's own sheet, in the same order. The
 * last two layouts each name a container while they apply, so that a panel can ask for one with
 * `@container large-text (width > 0)` or `@container sideways (width > 0)`.
 *
 * Above those blocks, some panels also tighten up in a small window, whatever the layout:
 *
 *   masthead.css      Under 1080px wide, the tally goes below the title.
 *   lane_cards.css    Under 700px wide, the cards go two to a row.
 *   stage.css         Under 560px wide, the controls spread across the picture.
 *   post_bar.css      Under 560px wide, the buttons go below the prompt, and closer if it's also low.
 *   new_district.css  Under 20em high, the dialog has no heading.
 *
 * A card and the map's title also go by their own width.
 */

/* ---- Wide */

body { container: window / inline-size; }

.page {
  /* Each takes what the other panels in its column leave over. */
  --picture-height: auto;
  --map-height: auto;

  /* The strip at the foot of the map, for its zoom buttons and a title of one line or two. */
  --map-strip: 36px;
  --two-line-strip: 3.25rem;

  /*
   * The view is cropped to fill its box, so a page that's too wide or too tall would cut the post
   * off. At its lowest, the page can be 1366px by 660px, and 207dvh keeps a higher one to that same
   * shape. At its tallest, it has about 200px for the masthead, the bar and the cards, and 66vw for
   * a picture that's about square.
   */
  max-width: clamp(1366px, 207dvh, 1560px);
  height: 100dvh;
  min-height: 660px;
  max-height: min(200px + 66vw, 1060px);

  display: grid;
  grid-template: auto minmax(0, 1fr) / minmax(0, 1fr);
  gap: 10px;
  margin: auto;
  padding: 10px 16px 16px;
  background: none;
  outline: none;
}

.page > main { display: grid; grid-template: minmax(0, 1fr) / minmax(0, 1fr) clamp(320px, 32%, 480px); gap: 14px; }
.outdoors, .satchel { display: grid; grid-template: minmax(0, 1fr) / minmax(0, 1fr); gap: 10px; }

/* ---- Narrow */

@media (width < 900px) {
  .page {
    --picture-height: min(76vw, 460px);
    --map-height: min(100vw, 480px);
    height: auto;
    max-height: none;
    padding: 6px 10px 16px;
  }

  .page > main { grid-template: none / minmax(0, 1fr); }
  .outdoors, .satchel { grid-template-rows: none; }

  /* The notes go above the map, to be next to the lanes that they're compared with. */
  .satchel > .notebook { order: -1; }

  /* Where the page would fit, large text could bring in a scroll bar, and that would narrow the map. */
  @media (height > 1000px) {
    html { overflow-y: scroll; }
  }
}

/* ---- Large text */

/*
 * No query asks for the font size, so this one turns it into a width. At 16 or less, 1rem - 16px is
 * at most 0, and no window is narrower than that. At 17 it's 1px, which the factor makes wider than
 * any window.
 */
@container window (width < calc((1rem - 16px) * 100000)) {
  .page {
    /*
     * The picture has what about 19rem of text leaves of the window, so long as its shape shows the
     * whole post. A cqw is a hundredth of the column's width.
     */
    --picture-height: clamp(56cqw, max(100dvh - 19rem, 380px), 82cqw);

    /* The map is high enough for its sheet at the largest that the usual font size gives. */
    --map-height: calc(min(92cqw, 444px) + var(--map-strip));
    --map-strip: var(--two-line-strip);
    height: auto;
    min-height: 0;
    max-height: none;
  }

  .outdoors, .satchel { container: large-text / inline-size; grid-template-rows: none; align-content: start; }

  /* A scroll bar takes nothing from the map's width. */
  @media (width >= 900px) {
    .page > main { grid-template-columns: minmax(0, 1fr) clamp(320px, 32vw, 480px); }
  }
}

/* ---- Sideways */

/* The longest phones are as wide as a small desktop window, so their touch screens tell them apart. */
@media (height < 500px) and (width >= 560px) and (width >= 35em) and ((width < 900px) or (pointer: coarse)) {
  body { container-name: window sideways; }

  .page {
    /* The width of the buttons' column. The page's padding and the gap take another 30px. */
    --side: max(272px, 17rem);

    /*
     * The picture has what the masthead leaves of the window. It's kept between a square and about
     * twice as wide, or it would cut the post off. On the lowest screens the foreground runs off the
     * bottom, so that the lettering stays readable.
     */
    --picture-height: clamp(240px, 100dvh - 54px, 100vw - var(--side) - 30px);
    --map-height: calc(max(100dvh - 68px, 260px) + var(--map-strip));
    gap: 2px;
    max-width: calc(1.9 * var(--picture-height) + var(--side) + 30px);
    height: auto;
    min-height: 0;
    max-height: none;
    padding: 0 10px 16px;
  }

  .page > main { grid-template: none / minmax(0, 1fr); }
  .outdoors { grid-template: none / minmax(0, 1fr) var(--side); }
  .outdoors > .lanes { grid-column: 1 / -1; }

  /* The notes go beside the map, so that both can be seen at once. */
  .satchel { grid-template: minmax(0, 1fr) auto / repeat(2, minmax(0, 1fr)); }
  .satchel > .map { grid-area: 1 / 1 / span 2; }
  .satchel > .leaves { grid-row: span 2; }
}
