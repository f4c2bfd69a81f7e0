.panel { padding-top: 6px; }
.panel :global(tr), .panel :global(th) { --row-background: var(--card); background: var(--card); }
.search { margin: 12px 0 4px; }
.route { display: flex; flex-wrap: wrap; gap: 2px 8px; align-items: center; }
.route :global(.badge) { padding-inline: 5px; font-size: 12px; }
.fullness { display: grid; grid-template-columns: 1fr 5.5em; gap: 8px; align-items: center; font-variant-numeric: tabular-nums; }
.fullness :global(.load-bar) { min-width: 0; }
button.link { color: inherit; text-decoration: none; }
button.link:hover { text-decoration: underline; }

/* On a phone, how full a site is stays in sight, and the other columns scroll under it. */
@media (max-width: 860px) {
  .sites :global(tr > :last-child) { position: sticky; right: 0; width: 96px !important; background: var(--card); box-shadow: inset 1px 0 var(--border), 16px 0 var(--card); }
  .fullness { grid-template-columns: 1fr; gap: 3px; padding-top: 5px; }
}
