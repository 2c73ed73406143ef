.facts { display: grid; grid-template-columns: repeat(3, 1fr); gap: 8px; margin: 0 }
.facts dt { color: var(--muted-foreground); font-size: 12px }
.facts dd { margin: 0; font-size: 1.05rem; font-weight: 600 }

details { padding: 0; border: 0; font-size: 13px }
.forbidden { max-height: 9rem; margin: 4px 0 0; padding: 0; overflow-y: auto; list-style: none }
.forbidden li { display: flex; align-items: center; gap: 8px; margin: 0 }
progress { width: 100%; margin-block: 12px }
