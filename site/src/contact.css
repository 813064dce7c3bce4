h3 { display: flex; align-items: center; gap: 0.4rem }
dl { display: grid; grid-template-columns: auto 1fr; gap: 0.35rem 1rem; margin: 0 }
dl:empty { display: none }
dt { color: var(--muted-foreground) }
dd { margin: 0; overflow-wrap: anywhere; white-space: pre-line }
