.holder { display: inline-flex; align-items: center; gap: 0.45rem; min-width: 0 }
.holder :global(.avatar) { width: 1.6rem; height: 1.6rem; font-size: 0.65rem; flex: none }
.holder-name { overflow-wrap: anywhere }
