.grid { fill: none; stroke: var(--ink); opacity: 0.09 }
.mud { fill: light-dark(#d8c295, #383023) }
.shallows { fill: light-dark(#a4d2da, #23495a) }
.deep { fill: light-dark(#87c2d4, #1c3e52) }
.bush { fill: light-dark(#8ba35e, #3c4d2b); opacity: 0.85 }
.shade { fill: rgb(40 30 0 / 0.22) }
.crown { fill: light-dark(#a1b770, #4a5e35) }
