.help { width: min(880px, 100vw - 32px); max-width: none; }
.halves { display: grid; grid-template-columns: 3fr 2fr; gap: 36px; }
.help p { margin: 0 0 14px; color: var(--muted-foreground); }
h2 { outline: none; }
.keys { font-size: 13px; }
.keys > :global(div) { min-height: 0; padding-block: 4px; }
.help b { display: block; color: var(--foreground); }

.welcome { position: absolute; bottom: 10px; left: 10px; max-width: calc(100% - 140px); margin: 0; padding: 5px 12px; border-radius: var(--radius); background: var(--popover); }

@media (max-width: 700px) {
  .welcome { position: static; max-width: none; border-radius: 0; }
  .halves { display: block; }
  .keys { display: none; }
}
