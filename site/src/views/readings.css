.group { margin: 0; padding: 0; border: 1px solid var(--border); border-radius: var(--radius); overflow: hidden }
summary { display: flex; align-items: center; gap: 10px; margin: 0; padding: 8px 12px; background: var(--muted) }
.score { min-width: 4em; font-variant-numeric: tabular-nums; text-align: right }
.gauge { flex: 1; height: 6px; border-radius: 3px; background: var(--accent); overflow: hidden }
.gauge span { display: block; height: 100%; background: var(--chart-1) }

.choice {
  display: grid;
  justify-content: stretch;
  gap: 2px;
  width: 100%;
  padding: 8px 12px;
  border-top: 1px solid var(--border);
  border-radius: 0;
  outline-offset: -2px;
  text-align: start;
}

.choice:hover { background: var(--muted) }
.choice[aria-pressed="true"] { background: var(--selected) }
.name { display: flex; align-items: center; gap: 8px }
.name .badge { margin-left: auto }
.choice small { padding-left: 30px; color: var(--muted-foreground) }
.choice .warning { color: var(--warning) }
.dialect b { font-weight: 600 }

.glyph {
  flex: none;
  width: 22px;
  height: 22px;
  border: 1px solid var(--border);
  border-radius: 5px;
  background: var(--background);
  font: bold 14px/20px var(--font-data);
  text-align: center;
}
