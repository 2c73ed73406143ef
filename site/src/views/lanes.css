.lanes {
  --lane: 20px;
  --ruler: 22px;
  display: grid;
  grid-template: 1fr / 108px minmax(0, 1fr);
  padding-inline-end: 14px;
  overflow-y: auto;
  isolation: isolate;
  user-select: none;
}

.corner { height: var(--ruler) }

.name {
  display: block;
  width: 100%;
  height: var(--lane);
  min-height: 0;
  padding: 0 6px 0 14px;
  overflow: hidden;
  border-radius: 0;
  font-size: 12.5px;
  line-height: var(--lane);
  text-align: start;
  text-overflow: ellipsis;
  white-space: nowrap;
}

.name::before {
  content: "";
  display: inline-block;
  width: 8px;
  height: 8px;
  margin-inline-end: 7px;
  border-radius: 50%;
  background: var(--coat);
}

.name[aria-pressed="true"] {
  background: color-mix(in srgb, var(--coat) 15%, transparent);
  font-weight: 650;
}

.pile-name {
  display: grid;
  margin: 5px 0 0;
  padding: 4px 0 0 14px;
  border-top: 1px solid var(--border);
  font-size: 12.5px;
  line-height: 1.35;
}

.window { overflow: clip; cursor: col-resize; touch-action: pan-y }
.film { position: relative; min-height: 100% }
.ruler { position: sticky; top: 0; z-index: 1; height: var(--ruler); background: var(--background) }

.ruler span {
  position: absolute;
  bottom: 2px;
  padding-inline-start: 4px;
  border-inline-start: 1px solid var(--input);
  color: var(--muted-foreground);
  font-size: 11px;
  line-height: 15px;
}

.pile { margin-top: 5px; padding-block: 6px; border-top: 1px solid var(--border) }
.pile-row { position: relative; height: 10px }

.playhead {
  position: absolute;
  inset-block: 0;
  z-index: 2;
  width: 2px;
  margin-inline-start: -1px;
  background: var(--foreground);
  pointer-events: none;
}

@media (max-width: 560px) {
  .lanes { grid-template-columns: 96px minmax(0, 1fr) }
  .ruler span:nth-child(even) { display: none }
}
