.transport {
  display: flex;
  align-items: center;
  gap: 4px;
  padding: 6px 12px;
  border-bottom: 1px solid var(--border);
}

.play { border: 0; border-radius: 50%; background: var(--foreground); color: var(--background) }

.clock {
  display: flex;
  align-items: baseline;
  gap: 8px;
  margin: 0 6px;
  font-variant-numeric: tabular-nums;
  white-space: nowrap;
}

.clock strong { font-size: 1.05rem }
.clock small { min-width: 5.2em }
input { flex: 1; min-width: 3rem; margin-inline-end: 8px }
select { width: auto }

@media (max-width: 560px) {
  .transport { gap: 0; padding: 4px 6px 4px 10px }
  .clock small, input { display: none }
  .clock { flex: 1 }
}
