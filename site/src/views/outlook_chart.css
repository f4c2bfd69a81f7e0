.outlook { display: flex; flex-direction: column; gap: 4px; min-width: 0; }
svg { display: block; flex: 1 0 76px; width: 100%; height: 76px; margin-top: 5px; }
path { vector-effect: non-scaling-stroke; }
.present { fill: #2c5fb8; fill-opacity: 0.75; }
.drafted { fill: none; stroke: var(--primary-text); stroke-width: 2.5; }
.capacity { stroke: white; stroke-dasharray: 4 4; }
b { color: var(--primary-text); font-weight: 600; }

.axis { display: flex; justify-content: space-between; color: var(--muted-foreground); font-size: 12px; }
.key::before { content: ""; display: inline-block; width: 16px; margin-right: 5px; border-top: 1px dashed white; vertical-align: middle; }
