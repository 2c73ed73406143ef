.times { flex: 0 1 auto; min-height: 7rem; overflow-y: auto; font-size: 13px }
.times :global(:is(td, th)) { height: 32px; padding-block: 0 }
.time { display: inline-flex; align-items: center; gap: 7px; font-weight: 600 }
.bar { height: 8px; border-radius: 2px; background: var(--coat) }
.left, .unanswered { font-size: 13px }
.downloads { display: grid; grid-template-columns: 1fr 1fr; gap: 8px; margin-bottom: auto }
