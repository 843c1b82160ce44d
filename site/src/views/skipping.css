.skip { display: flex; align-items: center; gap: 8px; padding-right: 4px; font-weight: 400; white-space: nowrap }
input { width: 5.5em; text-align: end }
.refusal, .lowered { flex-basis: 100%; max-width: none; margin: 0 0 4px; font-size: 0.93em }
