.paste { width: min(38rem, 100vw - 24px); max-width: none }
form { max-width: none }
h2, p { margin: 0 }
.source { display: grid; justify-items: start; gap: 8px }

textarea {
  width: 100%;
  height: 10rem;
  field-sizing: fixed;
  font-family: ui-monospace, monospace;
  font-size: 13px;
}

.fields { display: grid; grid-template-columns: 1fr 1fr; gap: 12px }
.sample { margin-inline-end: auto }
.keep { display: flex; flex-wrap: wrap; align-items: center; gap: 8px 12px }
.keep p { flex: 1 1 16rem }
.alert + .alert { margin-top: 8px; overflow-wrap: anywhere }
