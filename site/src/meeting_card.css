.meetings { display: grid; gap: 0.75rem; padding: 0; list-style: none }
.meeting { display: flex; flex-wrap: wrap; align-items: start; gap: 0.75rem 1.1rem }
.about { display: grid; flex: 1 1 13rem; gap: 0.45rem; min-width: 0; overflow-wrap: anywhere }
.about p { margin: 0 }
.about h3 a { color: inherit; text-decoration: none }
.about h3 a:hover { text-decoration: underline }

/* A leaf from a desk calendar. */
.leaf { display: grid; width: 3.1rem; overflow: hidden; border: 1px solid var(--border); border-radius: 0.45rem; text-align: center }
.leaf small { background: var(--muted); color: var(--muted-foreground); font-size: 0.7rem; font-weight: 600; text-transform: uppercase }
.leaf b { font: 600 1.35rem/1.6 var(--font-heading) }
.pending .leaf small { background: var(--primary); color: var(--primary-foreground) }
.struck .when { text-decoration: line-through }

.facts { display: flex; flex-wrap: wrap; gap: 0.2rem 1.1rem; color: var(--muted-foreground) }
.facts span { display: inline-flex; align-items: center; gap: 0.35rem }
.facts :global(svg) { flex: none; width: 1em; height: 1em }
.purpose { white-space: pre-line }
.history { color: var(--muted-foreground); font-size: 0.85em }

.people { display: flex; flex-wrap: wrap; gap: 0.3rem; margin: 0; padding: 0; list-style: none }
.people li { margin: 0; padding: 0.1rem 0.6rem; border: 1px solid var(--border); border-radius: 1rem; font-size: 0.9em }
.people .on-board { border-color: transparent; background: color-mix(in oklab, var(--primary) 13%, var(--card)) }
