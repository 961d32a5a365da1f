.bars { display: flex; align-items: end; gap: 0.4rem; margin: 0; padding: 0; list-style: none }
.bars li { flex: 1; max-width: 3.5rem; display: grid; gap: 0.15rem; margin: 0; text-align: center; color: var(--muted-foreground); font-size: 0.85rem }
.bars small { font-size: 0.7rem; white-space: nowrap }
.bar { background: var(--border); border-radius: 3px 3px 0 0 }
.recent .bar { background: var(--primary) }
.recent b { color: var(--foreground) }
.ending { font-size: 0.9rem }
.guess { align-items: end }
