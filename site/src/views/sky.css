.meridian { stroke: #9db8ff; stroke-opacity: 0.07; }
.hour { fill: #7f8db0; font-size: 13px; text-anchor: middle; font-variant-numeric: tabular-nums; }
.hour.peak { fill: #ffb784; font-weight: 600; }
