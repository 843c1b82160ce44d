.verdict {
  display: flex;
  flex-wrap: wrap;
  align-items: center;
  gap: 10px;
  padding: 14px 20px;
  border-bottom: 1px solid var(--border);
  background: var(--card);
}

.broken { --tone: var(--destructive) }
.doubtful { --tone: var(--warning) }
.sound { --tone: var(--success); background: var(--success-soft) }

.sign { display: grid; color: var(--tone) }
.sign :global(svg) { width: 28px; height: 28px }
.words { flex: 1 1 16rem }
h2 { margin: 0; font-size: clamp(1.05rem, 2vw, 1.4rem) }
p { max-width: none; margin: 2px 0 0; color: var(--muted-foreground) }
