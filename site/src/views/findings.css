.findings { margin: 0 -10px; padding: 0; list-style: none }
li { margin: 0 }
.entry { display: flex; align-items: center; gap: 12px; width: 100%; min-height: 56px; padding: 6px 10px; text-align: start }
.entry:hover { background: var(--muted) }
.words { display: grid; flex: 1 }
.words b { font-weight: 600 }
.dot { flex: none; width: 10px; height: 10px; border-radius: 50%; background: var(--warning-mark) }
.severe { background: var(--severe-bar) }
