/* Without geometricPrecision, lettering is set again at each new size, which is slow and jittery. */
.lane-view { display: block; width: 100%; height: 100%; contain: strict; text-rendering: geometricPrecision; }
.cloud { fill: #fff; opacity: 0.85; }
.cutout { fill: color-mix(in srgb, currentColor, #d5e3c4 var(--haze)); }
