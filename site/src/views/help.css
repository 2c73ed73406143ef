.help { width: min(50rem, 100vw - 24px); max-width: none }
h2 { outline: none }

.halves {
  display: grid;
  grid-template-columns: repeat(auto-fit, minmax(17rem, 1fr));
  gap: 12px 36px;
}

ol { margin: 0; padding-inline-start: 1.3em }
li, p { margin: 0 0 12px }
