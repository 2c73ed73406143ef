.shore { fill: none; stroke: var(--water); stroke-width: 1.2; stroke-dasharray: 4 4; opacity: 0.75 }
.shore.open { fill: var(--water); fill-opacity: 0.12; stroke-dasharray: none; opacity: 1 }
.shore.open.picked { stroke-width: 2 }
.shore.refused { --water: var(--destructive) }
.outline { stroke-linejoin: round }

.reach { fill: transparent }
.disc { fill: white; stroke: var(--water); stroke-width: 3 }
.knob-center { cursor: move }
.knob-edge { cursor: ew-resize }
.knob-corner { cursor: move }
.knob-corner .disc, .drafted { stroke-width: 2 }
.draft { fill: var(--water); fill-opacity: 0.12; stroke: var(--water); stroke-width: 2; stroke-linejoin: round }
