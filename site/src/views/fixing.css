.fix { border-color: var(--success-mark); background: var(--success-soft); color: var(--success) }
.fix:hover { background: color-mix(in srgb, var(--success-mark) 18%, var(--background)) }
.mended h3 { color: var(--success) }
