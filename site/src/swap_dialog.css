fieldset { display: block; max-height: 45dvh; overflow-y: auto }
.choice { display: flex; align-items: center; gap: 0.75rem; margin: 0; padding-block: 0.5rem; width: auto }
.choice + .choice { border-top: 1px solid var(--border) }
.about { display: grid; flex: 1; overflow-wrap: anywhere }
.skeleton { height: 6rem }
.choice input { flex: none }
