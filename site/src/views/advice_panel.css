#advice { display: grid; gap: 10px; }
#advice h3 { margin-top: 4px; }

#troubles { display: grid; gap: 6px; margin: 0; padding: 0; list-style: none; }
#troubles:empty { display: none; }
#troubles li { margin: 0; padding-left: 10px; border-left: 3px solid var(--alarm); color: var(--foreground); }
#troubles li.warning { border-color: var(--over); }

.offer { display: flex; align-items: center; justify-content: space-between; gap: 12px; padding: 10px 12px; border-radius: var(--radius); background: var(--muted); }
.offer b { display: block; font-weight: 600; }
.offer small { display: block; margin-top: 2px; color: var(--muted-foreground); }
.offer button { flex: none; }
.autopilot { color: var(--muted-foreground); font-weight: 400; }
