.help { width: min(680px, 100vw - 32px); max-width: none; }
.help p { margin: 0; color: var(--muted-foreground); }
.help b { color: var(--foreground); }

.welcome { position: absolute; bottom: 10px; left: 10px; max-width: calc(100% - 140px); margin: 0; padding: 5px 12px; border-radius: var(--radius); background: var(--popover); }

@media (max-width: 700px) {
  .welcome { position: static; max-width: none; border-radius: 0; }
  .keys { display: none; }
}
