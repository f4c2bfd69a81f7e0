#booking { display: grid; gap: 4px; padding-block: 10px; }
.heading { display: flex; align-items: center; justify-content: space-between; gap: 8px; }
#booking h2 { display: flex; align-items: center; gap: 6px; font-size: 14px; }
#booking h2 :global(svg) { color: var(--primary-text); }
ul { display: flex; flex-wrap: wrap; gap: 0 14px; margin: 0; padding: 0; font-size: 13px; list-style: none; }
li { margin: 0; }
