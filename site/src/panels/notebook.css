.notebook {
  min-height: 216px;
  padding: 8px 12px;
  border-radius: 14px;
  background: var(--paper);
  box-shadow: var(--lift);
}

header { display: flex; align-items: center; justify-content: space-between; min-height: 32px; }
h2 { margin: 0; font: italic 600 1.1rem var(--font-heading); }
p { margin: 6px 0; font: 1rem/1.35 var(--font-heading); }
.aside { color: var(--pencil); font-style: italic; }
ul { margin: 0; padding: 0; list-style: none; }

li {
  display: grid;
  grid-template-columns: 7.2em minmax(0, 1fr);
  align-items: center;
  margin: 0 -6px;
  padding: 3px 6px;
  border-top: 1px solid var(--rule);
  line-height: 1.25;
}

li > :global(.direction) { grid-row: span 2; font-weight: 400; }
.leads-here { background: #e3eedb; }
.arm { display: flex; flex-wrap: wrap; gap: 0 14px; font: 1.02rem/1.2 var(--font-heading); }
small { color: var(--pencil); font-size: 0.75rem; }

@container large-text (width > 0) {
  header { flex-wrap: wrap; }
  li { grid-template-columns: minmax(0, min(7.2em, 48%)) minmax(0, 1fr); }
}
