text {
  fill: color-mix(in oklab, var(--coat) 70%, var(--ink));
  stroke: var(--sand);
  stroke-width: 0.27em;
  stroke-linejoin: round;
  paint-order: stroke;
  font-weight: 650;
  text-anchor: middle;
  dominant-baseline: central;
  pointer-events: none;
}

.water-name { fill: color-mix(in oklab, var(--water) 60%, var(--ink)); font-style: italic }
