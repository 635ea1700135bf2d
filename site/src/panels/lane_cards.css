.lanes {
  display: flex;
  justify-content: center;
  gap: 8px;
  min-height: 116px;
  margin: 0;
  padding: 0;
  list-style: none;
}

.lanes li { container-type: inline-size; display: grid; flex: 1; min-width: 0; max-width: 320px; margin: 0; }

.lane {
  position: relative;
  display: grid;
  grid-template-columns: minmax(0, 1fr);
  align-content: space-between;
  justify-items: stretch;
  gap: 5px;
  padding: 8px 10px;
  border: 1px solid var(--rule);
  border-radius: 10px;
  background: var(--paper);
  text-align: start;
  opacity: 1;
}

.lane:hover { border-color: var(--green); }
.lane.faced .board { background: var(--gold); }

.heading { display: flex; }
.direction { display: inline-flex; align-items: center; gap: 4px; font-weight: 600; white-space: nowrap; }
.needle { display: inline-grid; color: var(--green); }

.came {
  position: absolute;
  inset: -0.8em 8px auto auto;
  padding: 0 6px;
  border-radius: 99px;
  background: var(--green);
  color: #fff;
  font-size: 0.7rem;
  line-height: 1.6;
  white-space: nowrap;
}

.board {
  display: grid;
  align-content: center;
  min-height: 3rem;
  padding: 0 10px;
  border: 2px solid var(--ink);
  border-radius: 4px;
  background: #fff;
  font: 700 0.95rem/1.25 var(--font-sign);
}

/* In a font that's wider than ours, a figure goes below its name rather than off the card. */
.line {
  display: flex;
  flex-wrap: wrap;
  justify-content: space-between;
  gap: 0 2px;
  text-transform: uppercase;
}

.board i { font-weight: 400; text-align: center; }
.only-way { font: italic 1.15rem var(--font-heading); }
.worn { padding: 0 5px; border-radius: 60% 45% 55% 40%; background: #c2cb8a; }
.chalk { padding: 0 5px 0 4px; border-radius: 3px; background: var(--slate); color: #fff; font-style: italic; }
.line .chalk { align-self: center; line-height: 1.15; }
.far-end { color: var(--pencil); font-size: 0.875rem; }

@container (width < 165px) {
  .lane { padding-inline: 6px; }
  .board { padding: 0 5px; font-size: 0.78rem; }
  .far-end { font-size: 0.75rem; }
}

@container (width < 135px) {
  .board { padding: 0 2px; }
}

@media (width < 700px) {
  .lanes { display: grid; grid-template-columns: 1fr 1fr; gap: 10px 6px; }
  .lanes li { max-width: none; }
  .lane { gap: 3px; padding: 6px; }
  .board { min-height: 2.625rem; font-size: 0.875rem; }
  .direction, .far-end { gap: 1px; font-size: 0.78rem; }
}

@container large-text (width > 0) {
  .lanes { row-gap: 0.75rem; margin-top: 0.25rem; }
}

/*
 * With large text, there are as many cards to a row as have room for NETTLEBED 10, which is the longest
 * line. A card is allowed 7.5rem for that and 49px round it, and four have three gaps of 8px.
 */
@container large-text (width < calc(30rem + 220px)) {
  .lanes { display: grid; grid-template-columns: 1fr 1fr; }
  .lanes li { max-width: none; }
}

/* A small window's tighter card is allowed 7.25rem and 32px, and two have one gap of 6px. */
@container large-text (width < calc(14.5rem + 70px)) {
  .lanes { grid-template-columns: 1fr; }
}
