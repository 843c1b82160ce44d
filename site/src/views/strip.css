.strip {
  display: flex;
  flex: none;
  flex-direction: column;
  width: 84px;
  border-right: 1px solid var(--border);
  background: var(--sidebar);
  overflow: hidden;
}

.caption {
  flex: none;
  height: var(--caption-height);
  border-bottom: 1px solid var(--border);
  color: var(--muted-foreground);
  font-size: 12px;
  line-height: var(--caption-height);
  overflow: hidden;
  text-align: center;
}

.track { position: relative; flex: 1; margin-inline: 8px }
svg { position: absolute; width: 100%; height: 100%; cursor: ns-resize; touch-action: none }
g { fill: var(--sound-bar); translate: 0 0.1px }
.severe { fill: var(--severe-bar) }
.mild { fill: var(--warning-mark) }
.faint { opacity: 0.35 }
line { stroke: var(--input); stroke-dasharray: 2 3; vector-effect: non-scaling-stroke }

.patch { position: absolute; inset-inline: -4px; width: auto; min-height: 0; border-radius: 3px; background: none }
.patch::before { content: ""; position: absolute; inset: -4px 0; border-radius: 4px }
.patch:hover::before { background: color-mix(in srgb, var(--severe-bar) 14%, transparent) }
.patch[aria-current="true"]::before { border: 1.5px solid var(--severe-bar) }

.lens {
  position: absolute;
  inset-inline: -8px;
  min-height: 6px;
  border-inline: 3px solid var(--foreground);
  background: color-mix(in srgb, var(--foreground) 12%, transparent);
  pointer-events: none;
}

@media (max-width: 600px) {
  .strip { width: 44px }
  .caption { color: transparent }
}
