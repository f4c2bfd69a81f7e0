.panel { --background: var(--card); padding-top: 6px; }
.search { margin-bottom: 8px; }
.fullness { display: grid; grid-template-columns: 1fr 80px; gap: 10px; align-items: center; font-variant-numeric: tabular-nums; }
button.link { color: inherit; text-decoration: none; }
button.link:hover { text-decoration: underline; }
