.offer { --gap: 0.8rem }
.incoming { border-color: var(--primary) }
.message { margin: 0; overflow-wrap: anywhere }
.terms { display: grid; grid-template-columns: 1fr auto 1fr; gap: 0.75rem; align-items: center }
.term { display: grid; gap: 0.15rem; align-self: stretch; align-content: start; justify-items: start; padding: 0.75rem; border-radius: var(--radius); background: var(--background); overflow-wrap: anywhere }
.ended { margin: 0; padding: 0; list-style: none }
.ended li { display: grid; margin: 0; padding-block: 0.4rem }

@media (width < 40rem) {
  .terms { grid-template-columns: 1fr }
  .terms > :global(svg) { display: none }
}
