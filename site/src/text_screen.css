.page { background: var(--card); border: 1px solid var(--border); border-radius: var(--radius); overflow: hidden }
.passage { display: grid; grid-template-columns: 16rem 1fr; gap: 0.75rem 1.5rem; padding: 1.1rem 1.4rem }
.passage + .passage { border-top: 1px solid var(--border) }
.passage.mine { background: color-mix(in oklab, var(--primary) 5%, var(--card)); box-shadow: inset 3px 0 var(--primary) }
.margin { display: grid; gap: 0.4rem; align-content: start; justify-items: start }
.margin h3 { margin: 0 }

/* A rubric across the text, where an evening is likely to begin. */
.evening-start { display: flex; align-items: center; gap: 0.6rem; max-width: none; margin: 0; color: var(--primary-text); font-size: 0.7rem; font-weight: 600; letter-spacing: 0.08em; text-transform: uppercase }
.evening-start::before { content: ""; flex: 1; border-top: 1px dashed color-mix(in oklab, var(--primary) 55%, transparent) }

@media (width < 48rem) {
  .passage { grid-template-columns: 1fr; padding: 1rem 0.9rem }
}
