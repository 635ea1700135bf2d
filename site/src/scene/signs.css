.paint { fill: var(--paper); stroke: var(--ink); stroke-width: 3.5; stroke-linejoin: round; }
.faced .paint { fill: var(--gold); }
.iron { fill: var(--ink); }
.finial { fill: var(--red); stroke: var(--ink); stroke-width: 3.5; }
.ribbon { fill: #3f8fd0; stroke: var(--dark-blue); stroke-width: 2; stroke-linejoin: round; }
.shadow { fill: #1d331d; opacity: 0.22; }

text { fill: #1c241f; font: 700 29px var(--font-sign); text-transform: uppercase; }
.miles { text-anchor: end; }
.by-road { font-style: italic; font-weight: 500; text-anchor: middle; text-transform: none; }
.name-board text { font-size: 32px; text-anchor: middle; }

/* Chalk slants, and is on a patch of slate, so that it isn't told from paint by colour alone. */
.slate { fill: var(--slate); }
.chalk { fill: #fff; font-style: italic; text-anchor: middle; }

.lichen { fill: #a9b56a; }
.lichen :last-child { fill: #d7c35c; }
