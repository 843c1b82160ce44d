@import "stet/look";

@palette { color: #1d4ed8; gray: warm; buttons: ink }

:root {
  --radius: 8px;
  --font-data: ui-monospace, "SF Mono", "Cascadia Mono", Menlo, Consolas, "DejaVu Sans Mono", monospace;
  --caption-height: 28px;
  --damaged-paper: color-mix(in srgb, var(--destructive-soft) 70%, var(--background));
  --sound-bar: light-dark(#a5b4c8, #566379);
  --severe-bar: light-dark(#dc2626, #f87171);
}
