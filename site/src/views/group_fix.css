.group-fix { width: min(52rem, 100vw - 24px); max-width: none }
h2, p { margin: 0; max-width: none; overflow-wrap: anywhere }
samp { font: 13px/20px var(--font-data); white-space: pre-wrap; overflow-wrap: anywhere }
del, ins { border-radius: 3px; text-decoration: none }
del { background: var(--destructive-soft); color: var(--destructive) }
ins { background: var(--success-soft); color: var(--success) }
.group-outcome { margin-block: 4px }
