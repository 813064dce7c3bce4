.neighbor { display: flex; align-items: center; gap: 0.75rem }
.neighbor > div { flex: 1; min-width: 0; overflow-wrap: anywhere }
.neighbor h3 { margin: 0; font-family: var(--font-heading); font-size: 1.25rem }

.side-of-trade {
  display: grid;
  gap: 0.35rem;
  padding: 0.8rem 1rem;
  border-radius: var(--radius);
  background: color-mix(in srgb, var(--hands) 8%, var(--card));
}

.side-heading { display: flex; justify-content: space-between; gap: 1rem; color: var(--hands); font-weight: 700 }
.side-heading > span:first-child { min-width: 0; overflow-wrap: anywhere }
.total { white-space: nowrap }

.task-lines { display: grid; gap: 0.2rem; margin: 0; padding: 0; list-style: none }
.task-lines li { display: flex; align-items: baseline; justify-content: space-between; gap: 1rem; margin: 0 }
.task-lines span { min-width: 0; overflow-wrap: anywhere }
.task-lines small { color: var(--muted-foreground); white-space: nowrap }

.introduction { overflow-wrap: anywhere; white-space: pre-line }
.task-lines .done span { color: var(--muted-foreground); text-decoration: line-through }
