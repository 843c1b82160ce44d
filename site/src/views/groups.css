.groups { display: grid; gap: 4px; padding-bottom: 12px; border-bottom: 1px solid var(--border); outline: none }
h3, p { margin: 0; font-size: 1em }
ul { margin: 0 -10px; padding: 0; list-style: none }
li { display: flex; align-items: center; gap: 4px; margin: 0; padding-right: 10px }
.fix-group { flex: none }
.group { display: grid; justify-content: start; gap: 0; flex: 1; min-width: 0; padding: 8px 10px; text-align: start; overflow-wrap: anywhere }
.group:hover { background: var(--muted) }
.group b { font-weight: 600 }
.held { color: var(--warning) }
