.facing-pages { display: grid; grid-template-columns: repeat(auto-fit, minmax(min(100%, 26rem), 1fr)); gap: 1.5rem; align-items: start }
.standing { padding-top: 0.75rem; border-top: 1px solid var(--border); --gap: 0.75rem }
textarea { min-height: 14rem; max-height: none; font-family: var(--font-heading); font-size: 1.1rem; line-height: 1.55 }
.private { display: flex; align-items: center; gap: 0.35rem }
