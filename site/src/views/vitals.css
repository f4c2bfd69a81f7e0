dl { display: flex; justify-content: space-between; gap: 12px; margin: 0 0 10px; }
dt, small, .axis { color: var(--muted-foreground); font-size: 12px; font-weight: 400; }
dd { margin: 0; min-width: 90px; font-size: 22px; font-weight: 700; font-variant-numeric: tabular-nums; }

svg { display: block; width: 100%; height: 40px; border-radius: 4px; background: var(--muted); }
.missed { fill: var(--alarm); }
.area { fill: #2c5fb8; }
.baseline { fill: none; stroke: var(--over); stroke-width: 1.5; vector-effect: non-scaling-stroke; }

.axis { display: flex; justify-content: space-between; margin-top: 4px; }
.key::before { content: ""; display: inline-block; width: 10px; margin-right: 5px; vertical-align: middle; }
.served::before { height: 10px; background: #2c5fb8; }
.unattended::before { height: 2px; background: var(--over); }

@media (max-width: 389px) {
  dd { min-width: 0; font-size: 19px; }
}
