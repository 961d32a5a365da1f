.holder { display: inline-flex; align-items: center; gap: 0.45rem; min-width: 0 }
.holder :global(.avatar) { width: 1.6rem; height: 1.6rem; font-size: 0.65rem; flex: none }
.holder-name { overflow-wrap: anywhere }
.when { display: flex; flex-wrap: wrap; align-items: center; gap: 0.2rem 0.5rem; margin: 0; font-size: 0.875rem; color: var(--muted-foreground) }
