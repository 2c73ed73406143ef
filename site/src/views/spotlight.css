polyline {
  fill: none;
  stroke: var(--ink);
  stroke-linecap: round;
  stroke-linejoin: round;
  vector-effect: non-scaling-stroke;
}

.stretch { stroke: var(--coat); stroke-width: 6; opacity: 0.8 }
.link { stroke-width: 2.5; stroke-dasharray: 7 6 }
.dot { stroke-width: 9 }
.rival { opacity: 0.6 }
.rival .stretch { stroke-width: 3 }
.rival .link { stroke-width: 2.5; stroke-dasharray: 0.1 6 }
.rival .dot { stroke-width: 6 }
.swapped { stroke-width: 1.5; stroke-dasharray: 6 5 }
