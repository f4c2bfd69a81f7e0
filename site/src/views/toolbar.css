header { display: flex; flex-wrap: wrap; align-items: center; gap: 8px 20px; padding: 10px 0; }
h1 { display: flex; align-items: center; gap: 10px; margin: 0; font-size: 19px; }
h1 :global(svg) { color: var(--primary-text); }
.shift { margin-right: auto; }
.row { --gap: 6px; }
button[aria-pressed="true"] { color: var(--primary-text); box-shadow: inset 0 0 0 1px currentColor; }
.run { min-width: 90px; }

.clock { display: flex; align-items: center; gap: 10px; }
time { font-size: 24px; font-weight: 700; font-variant-numeric: tabular-nums; }
#pace { min-width: 145px; color: var(--muted-foreground); }
#pace.alarmed { color: var(--over); }

@media (max-width: 700px) {
  header { gap: 6px 8px; }
  h1 { gap: 6px; font-size: 16px; }
  .shift { margin: 0 0 0 auto; padding-inline: 8px; }
  .clock, .row { width: 100%; }
  .run { flex: 1; min-width: max-content; }
}

/* A phone on its side saves a row, so that a booking or its refusal is clear of the preview. */
@media (min-width: 560px) and (max-width: 700px) and (max-height: 450px) {
  .clock { flex: 1; gap: 6px; width: auto; }
  #pace { min-width: 0; font-size: 13px; }
}

/* A small phone keeps the controls in one row. */
@media (max-width: 389px) {
  .row button:not(.icon) { padding-inline: 8px; font-size: 14px; }
}

@media (max-width: 349px) {
  [aria-pressed] :global(svg) { display: none; }
}
