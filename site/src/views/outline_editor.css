form { max-width: none }
h2 { overflow-wrap: anywhere }
textarea { height: 13rem; field-sizing: fixed; font-family: ui-monospace, monospace; font-size: 13px }
