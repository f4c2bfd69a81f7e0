#site { display: grid; grid-template-columns: 330px minmax(0, 1fr) minmax(276px, 1fr); gap: 16px 22px; }
.part { display: flex; flex-direction: column; gap: 9px; min-width: 0; }
.heading { display: flex; flex-wrap: wrap; align-items: center; gap: 2px 8px; }
#site-load { margin-left: auto; white-space: nowrap; font-variant-numeric: tabular-nums; }

.route { min-height: 22px; margin-top: 3px; }
/* The five routes shrink to keep to one row. */
.segmented { container-type: inline-size; display: flex; flex-wrap: wrap; width: 100%; }
.segmented button { flex: 1 1 auto; padding-inline: 2px; font-size: min(1em, 4.8cqw); }
.segmented button[aria-pressed="true"] { background: var(--accent); color: white; }
.segmented button[aria-pressed="true"]:not(.current) { background: var(--primary); color: var(--primary-foreground); }
.current { text-decoration: underline 2px var(--primary-text); text-underline-offset: 5px; }

ul { display: grid; gap: 4px; max-height: 140px; margin: 0; padding: 0; overflow-y: auto; font-size: 13px; list-style: none; }
li { display: grid; grid-template-columns: minmax(0, 1fr) auto 102px; gap: 8px; align-items: baseline; margin: 0; white-space: nowrap; }
li b { overflow: hidden; font-weight: 500; text-overflow: ellipsis; }
li span { font-variant-numeric: tabular-nums; }
li small { color: var(--muted-foreground); font-size: 12px; }

.drill { display: grid; grid-template-columns: auto 1fr 2.6em; gap: 10px; align-items: center; margin-top: 4px; }
.drill label, .drill span { color: var(--muted-foreground); font-weight: 400; text-align: right; }
.drill input { width: 100%; min-width: 0; }

@media (min-width: 1001px) and (max-width: 1260px), (max-width: 860px) {
  #site { grid-template-columns: repeat(auto-fit, minmax(min(100%, 300px), 1fr)); }
}
