header {
  grid-area: top;
  display: flex;
  align-items: center;
  gap: 6px;
  padding: 7px 14px;
  border-bottom: 1px solid var(--border);
}

h1 { margin: 0; font-size: 1.35rem; white-space: nowrap }

.summary {
  flex: 1;
  margin: 3px 10px 0;
  overflow: hidden;
  text-overflow: ellipsis;
  white-space: nowrap;
}

@media (max-width: 760px) {
  header { gap: 0; padding-inline: 12px 8px }
  h1 { flex: 1; font-size: 1.05rem; line-height: 1.1; white-space: normal }
  .summary { display: none }
  .long { display: none }
}
