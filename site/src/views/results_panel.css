.heading { display: flex; align-items: center; justify-content: space-between; gap: 12px }
.heading h2 { flex: none }
.heading select { width: auto; min-width: 0; text-overflow: ellipsis }
.summary p { font-size: 13px }

.visits { min-width: 30px; height: 22px; min-height: 0; padding: 0 6px; color: var(--primary-text) }
.time { position: relative; font-weight: 600 }
.bar { position: absolute; inset-inline-end: 0; top: 100%; height: 4px; border-radius: 2px; background: var(--coat) }
.left, .unanswered { font-size: 13px }
.downloads { display: grid; grid-template-columns: repeat(4, 1fr); gap: 8px; margin-bottom: auto }
.downloads button { padding-inline: 6px }
