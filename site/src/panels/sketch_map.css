.map {
  container-type: inline-size;
  position: relative;
  height: var(--map-height);
  overflow: hidden;
  border-radius: 14px;
  background:
    linear-gradient(#7fa3b81f 1px, #0000 0) 0 0 / 20px 20px,
    linear-gradient(90deg, #7fa3b81f 1px, #0000 0) 0 0 / 20px 20px,
    var(--paper);
  box-shadow: var(--lift);
  user-select: none;
}

.map :global(.zoomable-frame) { background: none; }
/* The bottom strip is kept for the title and the zoom buttons. */
svg { display: block; width: 100%; height: 100%; padding-bottom: var(--map-strip); }
path { stroke-linecap: round; stroke-linejoin: round; }
text { fill: var(--ink); text-anchor: middle; }

h2 {
  position: absolute;
  inset: auto 7rem 12px 12px;
  margin: 0;
  font: italic 600 1.1rem/1.15 var(--font-heading);
  pointer-events: none;
}

small { margin-left: 0.5em; color: var(--pencil); font-weight: 400; white-space: nowrap; }

.road-edge { fill: none; stroke: var(--pencil); stroke-width: 7; }
.road { fill: none; stroke: #f3e3b5; stroke-width: 4.6; }
.hinted-edge { fill: none; stroke: var(--dark-blue); stroke-width: 23; stroke-linecap: butt; stroke-dasharray: 4 3; }
.hinted { fill: none; stroke: #a9d3f5; stroke-width: 18; }
.stub { fill: none; stroke: var(--pencil); stroke-width: 2.4; stroke-linecap: butt; stroke-dasharray: 3.5 2; }

.gap { fill: var(--paper); }

.mileage text {
  fill: var(--red);
  font: 700 14px var(--font-heading);
  stroke: var(--paper);
  stroke-width: 4;
  stroke-linejoin: round;
  paint-order: stroke;
  pointer-events: none;
}

.place { pointer-events: none; }
.place.visited { cursor: pointer; outline: none; pointer-events: auto; }
.halo { fill: #0000; }
.place:hover .halo, .noted .halo { fill: #2f5f4530; }
.place:focus-visible .halo { stroke: var(--green); stroke-width: 2; }

.post { fill: #fff; stroke: var(--ink); stroke-width: 1.6; }
.ribboned .post { fill: var(--blue); stroke: var(--dark-blue); }
.letter { font: 700 13px var(--font-sign); }
.ribboned .letter { fill: #fff; }
.blame { fill: #f6b9ad; stroke: var(--red); stroke-width: 1.6; stroke-linejoin: round; }
.turned { pointer-events: none; }
.turned circle { fill: #6b3f94; stroke: var(--paper); stroke-width: 1; }
.turned path { fill: none; stroke: #fff; stroke-width: 1.4; }
.house { fill: #dba078; stroke: var(--ink); stroke-width: 1.4; }

.village {
  font: italic 600 15px var(--font-heading);
  stroke: var(--paper);
  stroke-width: 4;
  paint-order: stroke;
}

.gaze { fill: #f3c23e; opacity: 0.3; }
.rambler { fill: none; stroke: var(--red); stroke-width: 2.5; pointer-events: none; }
.rambler.walking { fill: var(--red); }

.tracks { fill: none; stroke: #f3c23e; stroke-width: 15; }
.tracks.earlier { stroke: #cfe3bd; }
.cart { fill: var(--green); stroke: var(--paper); stroke-width: 1.2; pointer-events: none; }
.cart circle { fill: var(--gold); stroke: var(--red); stroke-width: 2; }
.spokes { stroke: var(--red); }

/* Here the title takes two lines. */
@container (width < 18.5rem) {
  svg { --map-strip: var(--two-line-strip); }
}
