.waters { gap: 0; margin: 0 }
.waters :global(li) { min-height: 0; padding: 0; border: 0; background: none }

.water {
  display: flex;
  justify-content: space-between;
  gap: 8px;
  flex: 1;
  width: 0;
  height: 30px;
  min-height: 0;
  align-items: center;
  padding: 0 8px;
  border-radius: 6px;
  font-size: 13px;
  white-space: nowrap;
}

.water strong { overflow: hidden; text-overflow: ellipsis }
.water:hover { background: var(--muted) }
.water[aria-pressed="true"] { background: color-mix(in srgb, var(--water) 18%, transparent) }

.buttons { display: grid; grid-auto-columns: 1fr; grid-auto-flow: column; gap: 8px }
.panel .naming { grid-template-columns: 1fr auto; align-items: end }
.panel .shape { padding-top: 0; border-top: 0 }
