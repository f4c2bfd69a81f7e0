header { display: flex; flex-wrap: wrap; align-items: center; gap: 8px 20px; padding: 10px 0; }
h1 { display: flex; align-items: center; gap: 10px; margin: 0; font-size: 19px; }
h1 :global(svg) { color: var(--primary-text); }
.shift { margin-right: auto; }
.row { --gap: 6px; }
.run { min-width: 90px; }

.clock { display: flex; align-items: center; gap: 10px; }
time { font-size: 24px; font-weight: 700; font-variant-numeric: tabular-nums; }
#pace { min-width: 145px; color: var(--muted-foreground); }
#pace.alarmed { color: var(--over); }
