.evening { display: grid; grid-template-columns: auto 1fr auto; gap: 0.6rem 1rem; align-items: start }
.evening.missed { background: repeating-linear-gradient(135deg, var(--card) 0 9px, var(--muted) 9px 11px) }
.heading { overflow-wrap: anywhere }
.heading h3 { margin: 0 }
.controls { display: flex; align-items: center; gap: 0.5rem; white-space: nowrap }
.details { grid-column: 2 / -1; display: grid; gap: 0.5rem }
.details:empty { display: none }
.away { font-size: 0.875rem }

.tile { display: grid; width: 3rem; text-align: center; border: 1px solid var(--border); border-radius: var(--radius); overflow: hidden; background: var(--card) }
.tile span { background: var(--primary); color: var(--primary-foreground); font-size: 0.65rem; letter-spacing: 0.08em; text-transform: uppercase }
.tile b { font: 600 1.35rem / 1.4 var(--font-heading) }

@media (width < 40rem) {
  .evening { grid-template-columns: auto 1fr }
  .details, .controls { grid-column: 1 / -1 }
  .controls { order: 1; justify-content: space-between }
  .controls:empty { display: none }
}
