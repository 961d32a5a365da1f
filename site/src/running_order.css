.order { margin: 0; padding: 0; list-style: none }
.order li { display: grid; grid-template-columns: minmax(3.5rem, auto) minmax(0, 1fr) auto; gap: 0 0.75rem; align-items: center; min-height: 2.6rem; margin: 0; border-top: 1px solid var(--border) }
.numbers { font-variant-numeric: tabular-nums; font-size: 0.875rem }
.opening { overflow: hidden; white-space: nowrap; text-overflow: ellipsis; font-style: italic; color: var(--muted-foreground) }
.reader { display: flex; align-items: center; gap: 0.5rem; min-height: 2.5rem; font-size: 0.9rem }
.cover { grid-column: 1 / -1; display: flex; flex-wrap: wrap; justify-content: end; align-items: center; gap: 0.5rem; padding-bottom: 0.5rem }
.cover .badge { height: auto; white-space: normal; overflow-wrap: anywhere }
.mine, .mine .opening { color: var(--primary-text); font-weight: 600 }
