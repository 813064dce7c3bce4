@import "stet/look";

@palette { color: #35702f; gray: warm }

/* Text and controls are larger than usual, for older eyes and less steady hands. */
:root {
  --font-size: 16px;
  --spacing: 4.5px;
  --radius: 12px;
  --font-heading: "Iowan Old Style", "Palatino Linotype", Georgia, "Liberation Serif", serif;
}

.pair { display: grid; grid-template-columns: 1fr 1fr; gap: 1rem; align-items: start }
.chips { --gap: 0.4rem }
.chips button { border-radius: 999px }

.sign-in { width: 100%; max-width: 24rem; margin-inline: auto }
.signed-out { visibility: hidden }
.sign-in-again { width: 26rem; border: 0; background: none; box-shadow: none }
.sign-in-again[open] { display: grid; gap: 1rem }
.sign-in-again > .row { order: -1 }
.sign-in-again::backdrop { background: var(--background) }
fieldset[name=code] { display: contents }
.unit { padding-inline-end: 0.5rem; color: var(--muted-foreground) }
.emblem { width: 2.5rem; height: 2.5rem; color: var(--primary-text) }

.job-text { display: grid; flex: 1; min-width: 0; gap: 0.1rem; overflow-wrap: anywhere }
.job-text small { color: var(--muted-foreground) }
.job-text .notes { font-style: italic; white-space: pre-line }
