.map {
  position: relative;
  anchor-name: --map;
  height: 100%;
  container-type: size;
  overflow: hidden;
  background: radial-gradient(ellipse at center, transparent 45%, rgb(110 75 20 / 0.16)), var(--sand);
}

svg {
  display: block;
  width: 100%;
  height: 100%;
  touch-action: none;
  user-select: none;
  cursor: grab;
}

.outlining > svg, .outlining > svg :global(*) { cursor: crosshair }

.grid-note {
  position: absolute;
  inset: auto auto 8px 12px;
  margin: 0;
  color: var(--ink);
  font-size: 12px;
  opacity: 0.7;
  pointer-events: none;
}

/* Everything else steps back while a proposal is open. */
.reviewing :global(.whole) { opacity: 0.08 }
.reviewing :global(.trail) { opacity: 0.3 }
.reviewing :global(.bush) { opacity: 0.5 }
.reviewing :global(.hint) { display: none }
