header { display: flex; flex-wrap: wrap; align-items: center; gap: 0 24px; }
h1 { margin: 0; font-size: 1.6rem; }
nav { display: flex; margin-inline-start: auto; }

.tally {
  display: flex;
  flex-wrap: wrap;
  margin: 0;
  padding: 0;
  color: var(--pencil);
  font: 1rem var(--font-heading);
  list-style: none;
}

.tally li { margin: 0; }
.tally li + li::before { content: "·"; margin: 0 0.5em; }

@media (width < 1080px) {
  header { gap: 0; }
  h1 { font-size: 1.3rem; }
  .tally { order: 1; width: 100%; font-size: 0.875rem; }
}

/* It's all on one low line, to leave the height for the picture. */
@container sideways (width > 0) {
  header { flex-wrap: nowrap; gap: 12px; min-height: 44px; }
  h1 { font-size: 1.05rem; white-space: nowrap; }
  .tally { order: 0; width: auto; font-size: 0.78rem; line-height: 1.1; }
  .wide-only { display: none; }
}
