.scenarios { display: grid; grid-template-columns: repeat(auto-fit, minmax(190px, 1fr)); gap: 8px; }
.scenario { display: grid; grid-template-columns: auto 1fr; gap: 4px 8px; align-content: start; align-items: center; padding: 12px; border: 1px solid var(--border); border-radius: var(--radius); background: var(--card); text-align: left; }
.scenario:hover { border-color: var(--primary-text); }
.scenario :global(svg) { color: var(--primary-text); }
.scenario small { grid-column: 1 / -1; color: var(--muted-foreground); }

#report { display: grid; gap: 12px; border-color: var(--primary-text); }
.score b { display: block; color: var(--primary-text); font-size: 44px; line-height: 1.1; }
dl { display: grid; gap: 6px; margin: 0; }
dl div { display: flex; justify-content: space-between; }
dt { color: var(--muted-foreground); font-weight: 400; }
dd { margin: 0; font-weight: 600; }
