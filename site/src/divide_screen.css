.passages { display: grid; gap: 0.5rem; width: 100%; max-width: 44rem; margin-inline: auto }
.join { justify-self: center }
.card > .row { margin-bottom: 0.5rem; align-items: baseline }

/* The scissors sit on the cut that they'd make, which shows when they're pointed at. */
.cuttable { position: relative; margin: 0; padding: 0.1rem 2.5rem 0.1rem 0; border-top: 1px dashed transparent }
.cuttable:has(.cut:hover, .cut:focus-visible) { border-color: var(--primary) }
.cut { position: absolute; inset: 0 0 auto auto; translate: 0 -50%; color: var(--muted-foreground) }
.verse { display: block; width: 100%; text-align: start; cursor: text }
