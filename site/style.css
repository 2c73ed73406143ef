@import "stet/look";

@palette { color: #0f766e; gray: warm }

:root {
  --radius: 8px;
  --font-size: 14px;
  --font-heading: "Iowan Old Style", "Palatino Linotype", Palatino, Charter, Georgia, serif;
  --sand: light-dark(#eee0bf, #29241b);
  --water: light-dark(#1f8fc4, #5cc0ec);
  --ink: light-dark(#2c2417, #f5ecd8);
}

/* The pile is gray, and each animal has a color that stands out from sand, leaves and water. */
.coat-0 { --coat: light-dark(#857c6d, #9c9483) }
.coat-1 { --coat: light-dark(#d02f45, #ff6b7d) }
.coat-2 { --coat: light-dark(#3350cf, #8aa0ff) }
.coat-3 { --coat: light-dark(#e06c0a, #ffa04d) }
.coat-4 { --coat: light-dark(#1f8a3d, #5fd180) }
.coat-5 { --coat: light-dark(#8440cf, #bd8cff) }
.coat-6 { --coat: light-dark(#0a8585, #3fd3cd) }
.coat-7 { --coat: light-dark(#d13d9c, #ff85d0) }
.coat-8 { --coat: light-dark(#a07c00, #e8cb45) }
.coat-9 { --coat: light-dark(#7d3b22, #d69a7f) }
.coat-10 { --coat: light-dark(#243b66, #b5cbe8) }
.coat-11 { --coat: light-dark(#5d7a0d, #b4dc4f) }
.coat-12 { --coat: light-dark(#7c1e55, #e3a3c6) }

/* On a phone the map has at least 240px and the lanes 100, and each has a line below it. */
:root { --least-stage: 342px; --phone-stage: max(52dvh, var(--least-stage)) }

.loading { margin-top: 40vh; text-align: center }

/* Results has four times in a row, so the panel is wider for a recording whose times are long. */
.app {
  --side: clamp(340px, 100vw - 580px, max(470px, 220px + 29px * var(--time-length)));
  display: grid;
  grid-template: "top top" auto "stage side" minmax(0, 1fr) / minmax(0, 1fr) var(--side);
  height: 100dvh;
}

.stage { grid-area: stage; min-width: 0; min-height: 0 }
.timeline { display: grid; grid-template: auto minmax(0, 1fr) / minmax(0, 1fr); height: 100% }

/* Notices stack up from the foot of the map, as far as its toolbar, so they're clear of the lanes and
   of the panel that she's working in. If there are too many, the older ones scroll away. */
.toasts {
  --toasts-inset: 100px auto auto 0;
  --room: 30dvh;
  justify-content: flex-start;
  width: min(360px, 100vw);
  max-height: var(--room) !important; /* The list has an inline one. */
  padding: 8px 12px;
  overflow-y: auto;
}

@supports (anchor-name: --map) {
  .toasts {
    --toasts-inset: auto auto anchor(--map bottom, 0px) 0;
    --room: max(anchor-size(--map height, 100dvh) - 48px, 100px);
  }
}

/* The side panels have the same parts. */
.panel { display: flex; flex-direction: column; gap: 12px; height: 100% }
.panel :is(h2, p) { margin: 0 }
.panel > .summary { --gap: 8px }
.panel > .summary > button { width: 100% }
.panel > .summary h2 { font-size: 1.3rem }

.panel .times { flex: 0 1 auto; min-height: 7rem; overflow-y: auto; font-size: 13px }

/* Each time takes the width that it needs, and the names wrap in the rest. */
.times table { table-layout: auto; width: 100%; min-width: 0 }
.times :is(td, th) { height: 32px; padding-block: 0; padding-inline: 10px 0; white-space: nowrap }
.times :is(td, th):first-child { width: 100%; min-width: 5rem; max-width: 0; padding-inline: 0 }
.times td:first-child, .times td .tag { white-space: normal; overflow-wrap: anywhere }

/* A heading's sort arrows sit against it, with the space on their other side. */
.times th { padding-inline: 8px 0 }
.times .table-sort { gap: 0; margin-inline: 0; padding-inline: 0 }
.times .table-icon { width: 12px }

.entries {
  flex: 1;
  min-height: 6rem;
  margin: 0 -8px;
  padding: 0;
  overflow-y: auto;
  list-style: none;
}

.entries li { margin: 0 }

.panel .fields {
  display: grid;
  grid-auto-columns: 1fr;
  grid-auto-flow: column;
  gap: 10px;
  padding-top: 10px;
  border-top: 1px solid var(--border);
}

.panel .fields label { min-width: min-content; font-size: 12.5px; white-space: nowrap }

/* On a phone, the map stays in sight while the panels scroll under it. */
@media (max-width: 760px) {
  .app { grid-template: "top" auto "stage" var(--phone-stage) "side" auto / minmax(0, 1fr); height: auto }
  .stage { position: sticky; top: 0; z-index: 5; border-bottom: 1px solid var(--border); background: var(--background) }
  .entries { flex: none; min-height: 0; max-height: 14rem }

  /* The map is too small to share, so notices go below the lanes. */
  .toasts { --toasts-inset: auto auto 0 0; --room: max(100dvh - var(--phone-stage) - 70px, 100px) }
}

/* On its side, a phone has no room for that, so the whole page scrolls. */
@media (max-height: 500px) {
  .app { min-height: calc(48px + var(--least-stage)) }
  .stage { position: static }
}
