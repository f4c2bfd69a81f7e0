#preview { display: grid; grid-template-columns: minmax(0, 1fr); gap: 10px; border-color: var(--primary-text); }
.heading { display: flex; flex-wrap: wrap; align-items: center; justify-content: end; gap: 6px; }
#preview h2 { margin-right: auto; }
#preview h3 { margin-top: 4px; }

ul, ol { display: grid; gap: 5px; margin: 0; padding: 0; list-style: none; }
ul:empty { display: none; }
li, .figures { display: flex; align-items: center; justify-content: space-between; gap: 8px; margin: 0; }
small { color: var(--muted-foreground); white-space: nowrap; }
#changes { gap: 0; font-weight: 600; }
.yours { flex: none; margin-right: auto; }
#moves { max-height: 190px; overflow-y: auto; font-size: 13px; }
#moves li > :last-child { white-space: nowrap; }
#loads { grid-template-columns: max-content 1fr auto; column-gap: 8px; }
#loads li { display: grid; grid-column: 1 / -1; grid-template-columns: subgrid; }
.shift { font-size: 13px; text-align: right; font-variant-numeric: tabular-nums; }

#waves { display: flex; flex-wrap: wrap; gap: 4px; }
#waves li { gap: 4px; }
#waves li:not(:last-child)::after { content: "›"; color: var(--muted-foreground); }
#waves button { flex: 0 1 auto; height: auto; min-height: 26px; padding: 2px 8px; font-size: 12px; white-space: normal; }
#waves button[aria-pressed="true"] { border-color: var(--alarm); background: var(--destructive-soft); color: white; }

/* In one column, the preview rises from the bottom, so that it's in sight from the map and the routes. */
@media (max-width: 1000px) {
  #preview { position: fixed; inset: auto 0 0; z-index: 10; max-height: 40vh; overflow-y: auto; border-radius: 14px 14px 0 0; box-shadow: 0 -8px 30px black; }
  #moves { max-height: none; overflow-y: visible; }
}

@media (max-width: 389px) {
  .heading button { padding-inline: 8px; font-size: 14px; }
}
