@import "stet/look";

@palette { color: #5b8cff }

/* A console is always dark, and leans toward the color of its sea. */
:root.dark {
  color-scheme: dark;
  --font-size: 14px;
  --radius: 8px;
  --background: #070b16;
  --card: #0e1528;
  --popover: #16203a;
  --muted: #151f38;
  --secondary: #1b2745;
  --accent: #243358;
  --border: #1f2b4a;
  --ocean: #0a1226;
  --over: #ffb03a;
  --alarm: #ff5d6c;
}

.console { max-width: 1760px; margin: 0 auto; padding: 0 16px 16px; }
.console > main { display: grid; grid-template-columns: minmax(0, 1fr) 380px; gap: 12px; }
.stage, .console aside { display: grid; grid-template-columns: minmax(0, 1fr); gap: 12px; align-content: start; }

/* Whatever has the focus is scrolled clear of the booking, or of its refusal. */
:root:has(#booking, #refusal) { scroll-padding-top: 25vh; }

.panel { padding: 14px 16px; border: 1px solid var(--border); border-radius: var(--radius); background: var(--card); }
.panel h2 { margin: 0; font-size: 16px; }
.panel h3 { margin: 0; color: var(--muted-foreground); font-size: 11px; letter-spacing: 0.07em; text-transform: uppercase; }
.panel p { margin: 0; }
.panel[tabindex="-1"] { outline: none; }

/* In one column, whatever needs a decision comes straight after the map. */
@media (max-width: 1000px) {
  .console { padding-inline: 10px; }
  .console > main { grid-template-columns: minmax(0, 1fr); }
  .stage, .console aside { display: contents; }
  #booking, #refusal { order: -4; }
  .map { order: -3; }
  #advice, #report { order: -2; }
  #site { order: -1; }
  .console:has(#preview) { padding-bottom: 42vh; }
  :root:has(#preview) { scroll-padding-bottom: 42vh; }
}
