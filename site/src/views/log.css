ol { display: grid; gap: 6px; max-height: 280px; margin: 8px 0 0; padding: 0; overflow-y: auto; font-size: 13px; list-style: none; }
li { display: grid; grid-template-columns: 46px 1fr; margin: 0; }
time { color: var(--tone); font-variant-numeric: tabular-nums; }
h3 + p { padding-top: 8px; }
.incident { --tone: var(--over); }
.mended { --tone: var(--success); }
.alarm { --tone: var(--alarm); }
.change { --tone: var(--primary-text); }
.booked { --tone: var(--muted-foreground); }
