.text { flex: 1; min-width: 0; overflow: auto; font: 13px/24px var(--font-data); outline-offset: -2px }
.sheet { width: max-content; min-width: 100% }

.line { --paper: var(--background); display: flex; height: 24px; background: var(--paper) }
.line samp { padding-inline: 10px 24px; white-space: pre }
samp { padding: 0; border: 0; background: none; font: inherit }

.gutter {
  position: sticky;
  left: 0;
  display: grid;
  flex: none;
  grid-template-columns: 56px 56px 24px 44px;
  align-items: center;
  gap: 6px;
  padding-right: 6px;
  border-right: 1px solid var(--border);
  background: var(--paper);
  color: var(--muted-foreground);
  font-size: 12px;
  text-align: right;
}

.record-number { color: var(--foreground) }

.captions {
  --paper: var(--sidebar);
  position: sticky;
  top: 0;
  z-index: 1;
  display: flex;
  height: var(--caption-height);
  border-bottom: 1px solid var(--border);
  background: var(--paper);
  font-family: var(--font-sans);
}

.fields { grid-column: span 2; text-align: center }

/* Each column has its own ink, so a displaced value changes color. Red is kept for damage. */
.ink-0 { color: light-dark(#334155, #cbd5e1) }
.ink-1 { color: light-dark(#1d4ed8, #93b4fd) }
.ink-2 { color: light-dark(#0f766e, #5eead4) }
.ink-3 { color: light-dark(#7e22ce, #d8b4fe) }
.ink-4 { color: light-dark(#854d0e, #fcd34d) }
.ink-5 { color: light-dark(#3f6212, #bef264) }
.runaway { color: var(--destructive) }
.punctuation { padding-inline: 2px; color: var(--muted-foreground) }

/* Right-to-left values mustn't reorder the fields around them. */
samp span { unicode-bidi: isolate }

.legend { display: flex; align-items: center; gap: 14px; padding-inline: 10px; font-size: 12px; white-space: nowrap }
.bar { height: 10px; border-radius: 2px; background: var(--tone, var(--sound-bar)) }

.skipped { --paper: var(--sidebar); color: var(--muted-foreground) }
.skipped samp { font-style: italic; opacity: 0.8 }

.severe { --tone: var(--severe-bar); --paper: var(--damaged-paper) }
.mild { --tone: var(--warning-mark); --paper: var(--warning-soft) }
.severe .field-count { color: var(--destructive); font-weight: bold }
:is(.severe, .mild):not(.selected) { cursor: pointer }
.selected .gutter { box-shadow: inset -3px 0 var(--tone) }

mark {
  margin-inline: 3px;
  padding: 1px 3px;
  border-radius: 4px;
  background: var(--destructive-fill);
  box-shadow: 0 0 0 3px color-mix(in srgb, var(--severe-bar) 30%, transparent);
  color: var(--destructive-foreground);
  font-weight: bold;
  scroll-margin-inline: 280px 60px;
}

.gap::before { content: "?" }

@media (max-width: 600px) {
  .gutter { grid-template-columns: 44px 44px 18px 14px; gap: 3px; font-size: 11px }
  mark { scroll-margin-inline: 200px 80px }
}
