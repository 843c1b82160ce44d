.trail { display: grid; justify-items: start; gap: 6px; padding-top: 14px; border-top: 1px solid var(--border) }
h3 { margin: 0; font-size: 1em }
.trail p { margin: 0 }

.lead {
  display: grid;
  gap: 0;
  height: auto;
  padding-block: 6px;
  background: var(--damaged-paper);
  color: var(--destructive);
  text-align: start;
  white-space: normal;
}
