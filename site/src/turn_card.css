.turn { border-inline-start: 3px solid var(--primary); --gap: 0.75rem }
.turn.clashing { border-inline-start-color: var(--warning) }
.clash, .cover { margin: 0; max-width: none }
.forecast h2 { font-size: 1.65rem }
blockquote { margin: 0; padding: 0; border: 0; color: var(--foreground); font-size: 1.25rem; font-style: italic; overflow-wrap: anywhere }
.remedy { display: flex; flex-wrap: wrap; align-items: center; gap: 0.5rem 1rem; padding-bottom: 0.75rem; border-bottom: 1px solid var(--border) }
.remedy p { flex: 1 1 16rem; margin: 0; max-width: none }
