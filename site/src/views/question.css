.question { display: grid; gap: 10px; padding: 10px 12px 6px; border-color: var(--primary) }
header, footer { display: flex; align-items: center; justify-content: space-between }
header { margin: 0 -6px 0 0 }
footer { margin: -4px -6px 0 }
.reason { font-size: 13px }
h2 { margin: 0; font-size: 1.1rem }
.answers { display: grid; grid-template-columns: 1fr 1fr; gap: 8px }
.answers button { padding-inline: 6px }

.pair { display: flex; flex: 1; align-items: center; gap: 6px; min-width: 0 }
.when { min-width: 3.1em; color: var(--muted-foreground); font-variant-numeric: tabular-nums }

.entry {
  display: flex;
  align-items: center;
  gap: 8px;
  width: 100%;
  height: 32px;
  padding: 0 8px;
  border-radius: 6px;
  font-size: 13px;
  text-align: start;
}

.entry:hover { background: var(--muted) }
.entry[aria-current="true"] { background: color-mix(in srgb, var(--primary) 15%, transparent) }
