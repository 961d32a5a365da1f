.record { border-color: var(--primary) }
.record .row { align-items: end }
.record .row > :global(div) { flex: 0 0 9rem }
output { flex: 1 1 14rem; font-size: 1.1rem; font-style: italic; padding-block: 0.4rem }
output:empty { display: none }
