.times { flex: 0 1 auto; min-height: 7rem; overflow-y: auto; font-size: 13px }

/* Each time takes the width that it needs, and the names have the rest. */
.times :global(table) { table-layout: auto; width: 100%; min-width: 0 }
.times :global(:is(td, th)) { height: 32px; padding-block: 0; padding-inline: 10px 0; white-space: nowrap }
.times :global(:is(td, th):first-child) { width: 100%; min-width: 5rem; max-width: 0; padding-inline: 0 }
.times :global(.table-sort) { margin-inline: 0; padding-inline: 0 }

.time { position: relative; font-weight: 600 }
.bar { position: absolute; inset-inline-end: 0; top: 100%; height: 4px; border-radius: 2px; background: var(--coat) }
.left, .unanswered { font-size: 13px }
.downloads { display: grid; grid-template-columns: repeat(4, 1fr); gap: 8px; margin-bottom: auto }
.downloads button { padding-inline: 6px }
