.line { display: grid; grid-template-columns: 2rem 1fr; gap: 0.75rem; align-items: baseline; margin: 0 }
.line-number { color: var(--muted-foreground); font-size: 0.75rem; text-align: end; font-variant-numeric: tabular-nums; user-select: none }

/* A verse that's too long for the screen hangs, as it does in print. */
.line [lang=la] { font-size: 1.15rem; line-height: 1.55; padding-inline-start: 1em; text-indent: -1em; overflow-wrap: anywhere }
.read { color: var(--muted-foreground) }

@media (width < 40rem) {
  .line { grid-template-columns: 1.6rem 1fr; gap: 0.5rem }
  .line [lang=la] { font-size: 1rem }
}
