.call { display: flex; align-items: center; gap: 10px; min-height: 44px; }
.call p { flex: 1; margin: 0; font: 0.95rem/1.25 var(--font-heading); }

.log, .report { border-radius: 14px; background: var(--paper); box-shadow: var(--lift); }

/* These are as tall as the notebook and the call together, so the map keeps still as she chooses. */
.leaves { display: grid; grid-template: minmax(44px, auto) minmax(216px, auto) / minmax(0, 1fr); gap: 10px; }
.leaves > :global([role="tabpanel"]) { display: grid; margin: 0; padding: 0; }

.log { padding: 12px; }
.log h2 { margin: 0 0 6px; font: italic 600 1.1rem var(--font-heading); }
ol { margin: 0; padding: 0; list-style: none; }

li {
  display: flex;
  justify-content: space-between;
  margin: 0;
  padding: 2px 0;
  border-top: 1px solid var(--rule);
  font: 1rem/1.3 var(--font-heading);
}

li b { color: var(--green); }
.astray b { color: var(--red); }

.report {
  display: flex;
  flex-wrap: wrap;
  align-items: center;
  gap: 10px;
  min-height: 190px;
  padding: 16px 24px;
}

.report > div { flex: 1 1 18em; }
.report h2 { margin: 0 0 6px; font: 600 1.7rem var(--font-heading); }
.report p { margin: 0; font: 1.1rem/1.4 var(--font-heading); }
.report button { min-height: 44px; }

@container large-text (width > 0) {
  .call { flex-wrap: wrap; }
  .call p { flex-basis: 8em; }
}

@container sideways (width > 0) {
  .report { align-content: center; padding: 8px 12px; }
  .report h2 { font-size: 1.25rem; }
  .report p { font-size: 0.95rem; line-height: 1.3; }
}
