.stage {
  position: relative;
  height: var(--picture-height);
  overflow: hidden;
  border-radius: 14px;
  background: #41693a;
  box-shadow: var(--lift);
  user-select: none;
}

.stage > :global(.lane-view) { position: absolute; inset: 0; }

.where {
  position: absolute;
  inset: 12px auto auto 12px;
  margin: 0;
  padding: 5px 14px;
  border-radius: 99px;
  background: #fdfaf0e6;
  font-size: 1.1rem;
}

.compass { position: absolute; inset: 10px 10px auto auto; width: 54px; fill: var(--ink); }
.compass circle { fill: #fdfaf0e6; }
.compass .north { fill: var(--red); }
.compass text { font: 700 10px var(--font-sign); text-anchor: middle; }

.controls {
  position: absolute;
  inset: auto 12px 12px;
  display: flex;
  justify-content: end;
  gap: 8px;
  transition: opacity 0.25s;
  pointer-events: none;
}

.controls button {
  min-width: 44px;
  min-height: 44px;
  border-radius: 99px;
  box-shadow: 0 2px 6px #3a2d1040;
  pointer-events: auto;
}

.controls .icon { background: var(--paper); }
.controls .go { min-width: 11.5em; background: var(--gold); color: var(--ink); font-weight: 600; }
.controls.resting { opacity: 0; }

.arrow { fill: #fffaf0; opacity: 0.55; cursor: pointer; }
.arrow:hover { opacity: 1; }
.arrow.faced { fill: var(--gold); stroke: #a67c1b; stroke-width: 1.2; opacity: 1; }

.bunting { position: absolute; inset: 0 0 auto; width: 100%; }
.string { fill: none; stroke: var(--ink); stroke-width: 2; }
.flag { fill: var(--red); }
.flag-1 { fill: var(--paper); }
.flag-2 { fill: var(--blue); }
.flag-3 { fill: #f3c23e; }

@media (prefers-reduced-motion: no-preference) {
  .bunting { animation: hang 0.9s ease-out; }
}

@keyframes hang {
  from { translate: 0 -100%; }
}

@media (width < 560px) {
  .where { font-size: 0.9rem; }
  .compass { width: 42px; }
  .controls { inset: auto 8px 8px; justify-content: space-between; }
}

@container large-text (width > 0) {
  .where { inset: 6px auto auto 6px; padding: 2px 10px; }
  .controls .go { flex: 0 1 11.5em; min-width: 0; padding-inline: 4px; }
}

@container sideways (width > 0) {
  .where { inset: 6px auto auto 6px; padding: 3px 10px; font-size: 0.8rem; }
  .compass { inset: 6px 6px auto auto; width: 38px; }

  /* The controls leave the picture, for the room that post_bar.css keeps for them. */
  .stage:has(.controls) { overflow: visible; }
  .stage > :global(.lane-view) { border-radius: inherit; }
  .controls { inset: 0 auto auto calc(100% + 10px); width: var(--side); }
  .controls .go { flex: 1; min-width: 0; }
}
