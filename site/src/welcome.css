.welcome { align-items: center; justify-items: center; text-align: center; margin: 0; padding-block: 6vh 1.5rem; --gap: 0.6rem }
.welcome .muted { max-width: 24rem }
.quill { width: 2.5rem; height: 2.5rem; color: var(--primary-text) }
.motto { color: var(--primary-text); text-transform: uppercase; letter-spacing: 0.14em; font-size: 0.85rem }
h1 { font-size: 2.5rem }
