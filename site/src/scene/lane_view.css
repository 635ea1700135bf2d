.lane-view { display: block; width: 100%; height: 100%; }
.cloud { fill: #fff; opacity: 0.85; }
.cutout { fill: color-mix(in srgb, currentColor, #d5e3c4 var(--haze)); }
