aside {
  grid-area: side;
  display: grid;
  grid-template: auto auto minmax(0, 1fr) / minmax(0, 1fr);
  gap: 10px;
  padding: 14px 14px 0;
  border-inline-start: 1px solid var(--border);
}

.content { margin: 0 -14px; padding: 4px 14px 12px; overflow-y: auto }
.count { color: var(--muted-foreground); font-size: 12px; font-variant-numeric: tabular-nums }

.progress p {
  display: flex;
  justify-content: space-between;
  gap: 8px;
  margin: 0 0 6px;
  font-size: 13px;
}

.shares {
  display: flex;
  height: 8px;
  overflow: hidden;
  border-radius: 4px;
  background: var(--border);
}

.shares span { background: var(--coat); transition: width 0.5s }
