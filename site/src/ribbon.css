figure { display: grid; gap: 0.5rem; margin: 0 0 1.5rem; --ink: light-dark(#3d332c, #d9cdbd); --taken: light-dark(#cdb583, #7d6c49) }
.ribbon { position: relative; display: flex; height: 1.5rem; border: 1px solid var(--border); border-radius: 4px; overflow: hidden }
.part { flex-basis: 0; min-width: 0 }
.part + .part { box-shadow: inset 1px 0 var(--border) }
.so-far { position: absolute; inset: 0 auto 0 0; pointer-events: none }
.so-far, .read { background: var(--ink) }
.mine { background: var(--primary) }
.taken { background: var(--taken) }
.free { background: var(--card) }

figcaption { display: flex; flex-wrap: wrap; gap: 0 1rem; margin: 0; font-size: 0.8rem; color: var(--muted-foreground) }
.swatch { display: inline-block; width: 0.7rem; height: 0.7rem; margin-inline-end: 0.35rem; border: 1px solid var(--border); border-radius: 2px; vertical-align: -0.05rem }
