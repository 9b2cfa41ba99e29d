.topic { position: relative; display: flex; flex-direction: column; gap: 0.5rem; overflow-wrap: anywhere }
.topic:hover { border-color: var(--primary) }
.topic p { margin: 0 }
.topic .summary { margin-bottom: 0.5rem }
.topic h3 { margin: 0; font-family: var(--font-heading); font-size: 1.3rem }
.topic h3 a { color: inherit; text-decoration: none }

/* The title's link covers the whole card. */
.topic h3 a::after { content: ""; position: absolute; inset: 0 }

.summary { display: -webkit-box; overflow: hidden; color: var(--muted-foreground); -webkit-box-orient: vertical; -webkit-line-clamp: 3 }
.standing { display: grid; gap: 0.4rem; margin-top: auto; padding-top: 0.75rem; border-top: 1px solid var(--border); font-size: 0.92em }
