.panel { padding-top: 6px; }
.panel :global(tr), .panel :global(th) { --row-background: var(--card); background: var(--card); }
.search { margin: 12px 0 4px; }
.route { display: flex; flex-wrap: wrap; gap: 2px 8px; align-items: center; }
.fullness { display: grid; grid-template-columns: 1fr 72px; gap: 8px; align-items: center; font-variant-numeric: tabular-nums; }
button.link { color: inherit; text-decoration: none; }
button.link:hover { text-decoration: underline; }
