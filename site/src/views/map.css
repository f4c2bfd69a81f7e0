.map { container-type: inline-size; position: relative; overflow: hidden; border: 1px solid var(--border); border-radius: var(--radius); }
/* The zoom buttons need 42px below the land. The sea there is 3.5cqw deep, and a strip adds the rest. */
.layers { position: relative; width: 100cqw; padding-bottom: max(0px, 42px - 3.5cqw); background: var(--ocean); }
.layers svg { display: block; width: 100%; height: auto; }
.traffic { position: absolute; inset: 0; pointer-events: none; will-change: transform; }

.territory { cursor: pointer; transition: color 0.5s; }
.cells { fill: currentColor; stroke: var(--ocean); stroke-opacity: 0.55; }
.border { fill: none; stroke: currentColor; stroke-opacity: 0.55; stroke-linecap: round; }
.territory:hover .cells { fill-opacity: 0.65; }
.unserved .cells { fill-opacity: 0.13; }

.flow-line { fill: currentColor; }
.flow-line path { fill: none; stroke: currentColor; stroke-linecap: round; }
.pipe { stroke-opacity: 0.5; }
.flow-line .packets { stroke: white; stroke-opacity: 0.85; stroke-width: 2; stroke-dasharray: 0 14; }
.cross { stroke-width: 2; }

.name { fill: #dfe7ff; font-size: 13px; text-anchor: middle; paint-order: stroke; stroke: #070b16; stroke-width: 3; stroke-linejoin: round; }

.previewing { border-color: var(--primary-text); }
.previewing .territory:not(.jumped), .previewing .flow-line:not(.jumped) { opacity: 0.45; }
.jumped:not(.unserved) .cells { fill-opacity: 0.6; }
.jumped:not(.unserved) .border { stroke: white; stroke-opacity: 0.8; stroke-width: 1.5; }
.jumped .pipe { stroke-opacity: 0.95; }
.caption { position: absolute; bottom: 10px; left: 10px; margin: 0; padding: 4px 12px; border-radius: 99px; background: var(--primary); color: var(--primary-foreground); font-weight: 600; }

.marker { pointer-events: auto; cursor: pointer; outline: none; text-anchor: middle; --tone: currentColor; }
.marker.is-over { --tone: var(--over); }
.marker.is-overwhelmed, .marker.is-toppled { --tone: var(--alarm); }
.marker.is-withdrawn { --tone: #7f8db0; }
.halo { fill: none; stroke: white; stroke-width: 1.5; opacity: 0; }
.marker:hover .halo { opacity: 0.4; }
.marker[aria-pressed="true"] .halo { opacity: 0.9; }
.marker:focus-visible .halo { opacity: 1; stroke-width: 3.5; }
.disc { fill: #0a1020; stroke: color-mix(in srgb, var(--tone) 28%, #0a1020); stroke-width: 5; }
.gauge { fill: none; stroke: var(--tone); stroke-width: 5; rotate: -90deg; transition: stroke-dasharray 0.3s; }
.figure { fill: white; font-size: 13px; font-weight: 700; font-variant-numeric: tabular-nums; }
.title { fill: white; font-size: 15px; font-weight: 600; paint-order: stroke; stroke: #070b16; stroke-width: 4; stroke-linejoin: round; }
.damage { fill: var(--over); stroke: #070b16; stroke-width: 3; paint-order: stroke; }
.tag { fill: white; }
.padding { fill: #070b16; font-size: 12.5px; font-weight: 700; }
.is-busy .figure, .is-over .figure, .is-withdrawn .figure, .is-toppled .figure { fill: var(--over); }
.is-withdrawn .figure, .is-toppled .figure { fill: var(--tone); }
.is-withdrawn .disc, .is-toppled .disc { stroke: var(--tone); stroke-width: 2; stroke-dasharray: 4 4; }
.is-overwhelmed .disc { fill: #6d1220; }
.is-overwhelmed .gauge { filter: drop-shadow(0 0 7px var(--alarm)); }

@media (prefers-reduced-motion: no-preference) {
  .packets { animation: travel 0.8s linear infinite paused; }
  .ticking .packets, .jumped .packets { animation-play-state: running; }
}

@keyframes travel { to { stroke-dashoffset: -14; } }

@media (max-width: 700px) {
  .layers { padding-bottom: 36px; }
  .body { scale: 1.9; }
  .name { display: none; }
  .caption { bottom: 12px; left: 8px; padding: 2px 10px; font-size: 12px; }
}
