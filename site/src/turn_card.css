.turn { border-inline-start: 3px solid var(--primary); --gap: 0.75rem }
.turn.clashing { border-inline-start-color: var(--warning) }
.clash { margin: 0; max-width: none }
.forecast h2 { font-size: 1.65rem }
blockquote { margin: 0; padding: 0; border: 0; color: var(--foreground); font-size: 1.25rem; font-style: italic; overflow-wrap: anywhere }
