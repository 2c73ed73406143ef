polyline {
  fill: none;
  stroke: var(--coat);
  stroke-linecap: round;
  stroke-linejoin: round;
  vector-effect: non-scaling-stroke;
}

.whole { stroke-width: 1; opacity: 0.3 }
.whole.coat-0 { opacity: 0.24 }
.chosen { stroke-width: 2; opacity: 0.8 }
.halo { fill: var(--coat); fill-opacity: 0.16; stroke: var(--coat); stroke-width: 1.2 }
.trail { stroke-width: 2.5; opacity: 0.65 }
.marker { cursor: pointer }
.body { fill: var(--coat); stroke: var(--sand); stroke-width: 2; paint-order: stroke }
.stripes { fill: none; stroke: var(--sand); stroke-width: 1.2; stroke-linecap: round }

.unseen .body {
  fill: var(--sand);
  fill-opacity: 0.7;
  stroke: var(--coat);
  stroke-width: 1.3;
  stroke-dasharray: 2.5 2;
  paint-order: normal;
}

.unseen .stripes { display: none }
