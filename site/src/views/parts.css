.site-name { white-space: nowrap; }
i { display: inline-block; width: 0.65em; height: 0.65em; margin-right: 0.4em; border-radius: 50%; }

.load-bar { position: relative; display: block; min-width: 70px; height: 8px; border-radius: 4px; background: var(--secondary); }
.load-bar span { display: block; height: 100%; border-radius: 4px; background: var(--primary); transition: width 0.3s; }
.load-bar::before, .load-bar::after { content: ""; position: absolute; inset-block: -3px; width: 2px; }
.load-bar::before { left: 66.7%; background: var(--foreground); }
.load-bar::after { left: 80%; background: var(--alarm); }
.is-over span { background: var(--over); }
.is-overwhelmed span { background: var(--alarm); }
