.neighbor { display: flex; align-items: center; gap: 0.75rem }
.neighbor > div { flex: 1; min-width: 0; overflow-wrap: anywhere }
.neighbor h3 { margin: 0; font-family: var(--font-heading); font-size: 1.3rem }
.about { display: flex; flex-wrap: wrap; align-items: center; gap: 0.2rem 0.75rem; margin: 0 }
.introduction { overflow-wrap: anywhere; white-space: pre-line }

.trade-card, .sides { display: grid; gap: 0.75rem }
.trade-card > * { margin: 0 }
.actions { justify-content: end }

@media (min-width: 48rem) {
  .trade-card { grid-template-columns: 1fr auto; row-gap: 1rem }
  .actions { grid-area: 1 / 2 }
  .sides { grid-column: 1 / 3; grid-template-columns: 1fr auto 1fr }
}

.sides > :global(svg) { place-self: center; color: var(--muted-foreground) }

.side-of-trade {
  display: grid;
  align-content: start;
  padding: 0.8rem 1rem;
  border-radius: var(--radius);
  background: color-mix(in srgb, var(--hands) 8%, var(--card));
}

.side-heading { display: flex; align-items: baseline; justify-content: space-between; gap: 1rem }
.side-heading { margin: 0 0 0.5rem; color: var(--hands); font-weight: 700 }
.side-heading > span:first-child, .task-lines span { min-width: 0; overflow-wrap: anywhere }
.total { white-space: nowrap }

.task-lines { display: grid; gap: 0.2rem; margin: 0; padding: 0; list-style: none }
.task-lines li { display: grid; grid-template-columns: 1fr auto; align-items: baseline; column-gap: 1rem; margin: 0 }
.task-lines small { color: var(--muted-foreground); white-space: nowrap }
small.carrying { grid-column: 1 / -1; color: var(--hands); white-space: normal; overflow-wrap: anywhere }
.task-lines .done span { color: var(--muted-foreground); text-decoration: line-through }
