.bench { flex: 1; min-height: 0 }
.file, .side { display: flex; flex-direction: column; height: 100%; min-width: 0 }

.file header {
  display: flex;
  flex-wrap: wrap;
  align-items: center;
  gap: 2px 10px;
  min-height: 45px;
  padding: 8px 8px 6px 20px;
  border-bottom: 1px solid var(--border);
  flex: none;
}

h2 { margin: 0; font-size: 1em; overflow-wrap: anywhere }
.size { margin-right: auto; font-size: 0.93em }

.settings { display: flex; flex-basis: 100%; flex-wrap: wrap; align-items: center; gap: 2px 10px; min-width: 0 }

.reading {
  gap: 6px;
  max-width: 100%;
  height: auto;
  margin-left: -8px;
  padding: 4px 8px;
  font-weight: 400;
  text-align: start;
  white-space: normal;
}

.body { display: flex; flex: 1; min-height: 0 }

/* The press that leaves the box of lines to skip makes the page busy, but should still reach a tab. */
.tabs { flex: none; height: 45px; padding-inline: 20px; pointer-events: auto }
.panel { flex: 1; min-height: 0; margin: 0; padding: 16px 20px 24px; overflow: auto; outline-offset: -2px }

@media (max-width: 899.98px) {
  .file { height: auto; border-bottom: 1px solid var(--border) }
  .side { height: auto }
  .body { flex: none; height: 42dvh }
}
