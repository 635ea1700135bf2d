header { display: flex; flex-wrap: wrap; align-items: center; gap: 0 24px; }
h1 { margin: 0; font-size: 1.6rem; }
nav { display: flex; margin-inline-start: auto; }

.tally { display: flex; flex-wrap: wrap; margin: 0; color: var(--pencil); font: 1rem var(--font-heading); }
.tally span + span::before { content: "·"; margin: 0 0.6em; }
