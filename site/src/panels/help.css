.help { width: min(38rem, 100vw - 2rem); max-width: none; }
h2 { margin: 0; font: 600 1.5rem var(--font-heading); outline: none; }
h3 { margin: 12px 0 0; font: italic 600 1.15rem var(--font-heading); }
p { margin: 6px 0 0; color: var(--ink); font: 1.02rem/1.35 var(--font-heading); }
.help :global(dl.shortcuts) { display: block; columns: 2; column-gap: 28px; font-size: 0.85rem; }
.help :global(dl.shortcuts > *) { padding-block: 2px; border: 0; break-inside: avoid; }

svg { display: block; width: min(100%, 440px); margin: 6px auto 0; }
text { fill: var(--ink); text-anchor: middle; }
.lane { stroke: #e2cd9c; stroke-width: 9; stroke-linecap: round; }
.house { fill: #dba078; stroke: var(--ink); stroke-width: 1.5; }
.board { fill: #fff; stroke: var(--ink); stroke-width: 1.5; }
.name { font: italic 600 15px var(--font-heading); }
.miles { fill: var(--red); font: 700 14px var(--font-heading); }
.lettering { font: 700 14px var(--font-sign); }
.cross { stroke: var(--red); stroke-width: 4; stroke-linecap: round; }
