.app { display: flex; flex-direction: column; height: 100dvh }

.top {
  display: flex;
  flex-wrap: wrap;
  align-items: center;
  gap: 8px 16px;
  padding: 10px 20px;
  border-bottom: 1px solid var(--border);
}

h1 { display: flex; align-items: center; gap: 10px; margin: 0; font-size: 1.1rem }

.logo {
  display: grid;
  place-items: center;
  width: 28px;
  height: 28px;
  border-radius: 7px;
  background: var(--destructive-fill);
  color: var(--destructive-foreground);
  rotate: -8deg;
}

main { display: flex; flex: 1; flex-direction: column; min-height: 0 }
.hint { display: flex; flex: 1 1 16rem; align-items: center; gap: 8px; margin: 0; color: var(--muted-foreground) }

/* The delay keeps a small file from making the page flicker. */
.stale { opacity: 0.5; transition: opacity 0.2s 0.3s; pointer-events: none }

.app.dropping::after {
  content: "Drop the file to examine it";
  position: fixed;
  inset: 12px;
  z-index: 10;
  display: grid;
  place-items: center;
  border: 2px dashed var(--ring);
  border-radius: 16px;
  background: color-mix(in srgb, var(--selected) 92%, transparent);
  font-size: 1.5rem;
  pointer-events: none;
}

@media (max-width: 899.98px) {
  .app { height: auto; min-height: 100dvh }
}
