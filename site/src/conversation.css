.messages { display: grid; gap: 0.6rem }
.messages:empty { display: none }

.message {
  max-width: 85%;
  justify-self: start;
  padding: 0.5rem 0.85rem;
  border-radius: var(--radius);
  background: color-mix(in srgb, var(--hands) 10%, var(--card));
}

.message.mine { justify-self: end }
.message p { margin: 0; overflow-wrap: anywhere; white-space: pre-line }
.message small { color: var(--muted-foreground) }

form { display: grid; grid-template-columns: 1fr auto; align-items: start; gap: 0.5rem; max-width: none }
textarea { width: 100%; min-height: 2.4rem }
