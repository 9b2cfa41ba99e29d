svg[role=img] { display: block; max-width: 100%; height: auto; margin: 1rem auto; overflow: visible }
svg[role=img].with-buttons { margin-bottom: 2.75rem }
text { fill: var(--foreground); font-size: 12px; text-anchor: middle; dominant-baseline: central }

.line { fill: none; stroke: color-mix(in oklab, var(--primary-text) 65%, var(--card)); stroke-width: 2.25 }
.line:not(.held, .late, .breach) { stroke-dasharray: 6 5 }
.line.proposed { stroke: var(--fits) }
.line:is(.refused, .breach) { stroke: var(--over) }

.ticket rect { fill: color-mix(in oklab, var(--primary) 16%, var(--card)); stroke: var(--primary-text); stroke-width: 1.25 }
.ticket.late rect { fill: color-mix(in oklab, var(--limit) 18%, var(--card)); stroke: var(--limit) }
.ticket.upcoming rect { fill: var(--card); stroke-dasharray: 4 3 }
.ticket.proposed rect { fill: var(--card); stroke: var(--fits); stroke-width: 2.5 }
.ticket:is(.refused, .breach) rect { fill: var(--card); stroke: var(--over); stroke-width: 2.5 }
.ticket text { font-weight: 600 }
.ticket .note { fill: var(--muted-foreground); font-size: 11px; font-weight: 400 }

.node circle { fill: var(--card); stroke: var(--muted-foreground); stroke-width: 1.5 }
.node .initials { fill: var(--muted-foreground); font-size: 13px; font-weight: 600 }
.on-board circle { fill: var(--primary); stroke: var(--primary) }
.on-board .initials { fill: var(--primary-foreground) }
.on-board .name { font-weight: 650 }

.legend { display: flex; flex-wrap: wrap; gap: 0.3rem 1.1rem; margin: 0; padding: 0; color: var(--muted-foreground); font-size: 0.85em; list-style: none }
.legend li { display: flex; align-items: center; gap: 0.35rem; margin: 0 }
.legend svg { width: auto; height: 1rem }
