.tally { margin-bottom: -6px; font-weight: 600 }
.comparison :global(td), .comparison :global(th) { height: auto; padding: 3px 10px; font-size: 13px }
.comparison :global(tr):has(.displaced) { --row-background: var(--damaged-paper) }
.value { font: 12px/18px var(--font-data); white-space: pre-wrap; overflow-wrap: anywhere }
.absent { color: var(--muted-foreground); font-style: italic; font-weight: 400 }
.wrong { color: var(--destructive) }
.right { color: var(--success) }
