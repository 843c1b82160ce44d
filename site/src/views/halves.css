.halves { display: grid; gap: 8px; padding-bottom: 16px; border-bottom: 1px solid var(--border) }
h3, p { margin: 0 }
h3 { font-size: 1em }
.row { --gap: 8px 24px }
.half { display: flex; align-items: center; gap: 8px }
