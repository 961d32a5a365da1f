.past { margin: 0; padding: 0; list-style: none }
.past li { display: grid; gap: 0.1rem; margin: 0; padding-block: 0.6rem; border-top: 1px solid var(--border); overflow-wrap: anywhere }
.past .row { margin-top: 0.4rem }
