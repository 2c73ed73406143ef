.whose { margin-bottom: -8px }
.row-link { min-height: 0; padding: 0; font-size: inherit; text-align: start; white-space: normal }
strong { font-weight: 600 }
