.tools, .hint {
  position: absolute;
  inset: 10px auto auto 10px;
  max-width: calc(100% - 20px);
  margin: 0;
  border-radius: 10px;
}

.tools {
  display: flex;
  flex-wrap: wrap;
  align-items: center;
  gap: 2px;
  padding: 4px 4px 4px 12px;
  background: var(--background);
  box-shadow: 0 1px 2px rgb(0 0 0 / 0.15), 0 4px 14px rgb(0 0 0 / 0.1);
  white-space: nowrap;
}

.tools > :global(*) { flex: none }
.tools > :global(.tag) { margin-inline-end: 8px }
.hint { padding: 2px; color: var(--ink); font-size: 12px; opacity: 0.75; pointer-events: none }
.detail { margin-inline-start: auto; padding-inline-start: 16px }
.leaps { color: var(--destructive) }

@container (width < 620px) {
  .tools { gap: 0; padding-block: 2px }
  .tools :global(button) { padding-inline: 6px; font-size: 12px }
  .tools :global(svg) { display: none }
}
