header {
  grid-area: top;
  display: flex;
  align-items: center;
  gap: 6px;
  padding: 7px 14px;
  border-bottom: 1px solid var(--border);
}

h1 { margin: 0; font-size: 1.35rem; white-space: nowrap }
.summary { flex: 1; margin: 3px 10px 0; overflow: hidden; text-overflow: ellipsis; white-space: nowrap }
