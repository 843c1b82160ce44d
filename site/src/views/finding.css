.diagnosis { --gap: 12px }
header { display: flex; align-items: start; justify-content: space-between; gap: 8px }
h3 { margin: 0; font-size: 1.15rem }
.place { white-space: normal; text-align: start }
.stepper { display: flex; flex: none; align-items: center; margin-right: -8px; font-variant-numeric: tabular-nums }

.excerpt {
  padding: 6px 12px;
  border: 1px solid var(--border);
  border-radius: var(--radius);
  background: var(--card);
  font: 14px/28px var(--font-data);
  white-space: pre-wrap;
  word-break: break-all;
}
