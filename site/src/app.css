.app { display: flex; flex-direction: column; height: 100dvh }

.top {
  display: flex;
  flex-wrap: wrap;
  align-items: center;
  gap: 8px 16px;
  padding: 10px 20px;
  border-bottom: 1px solid var(--border);
}

h1 { display: flex; align-items: center; gap: 10px; margin: 0 auto 0 0; font-size: 1.1rem }

.logo {
  display: grid;
  place-items: center;
  width: 28px;
  height: 28px;
  border-radius: 7px;
  background: var(--destructive-fill);
  color: var(--destructive-foreground);
  rotate: -8deg;
}

main { display: flex; flex: 1; flex-direction: column; min-height: 0 }
.file { display: flex; height: 100%; min-height: 0 }
