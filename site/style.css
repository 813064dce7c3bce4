@import "stet/look";

@palette { color: #35702f; gray: warm }

/* Text and controls are larger than usual, for older eyes and less steady hands. */
:root {
  --font-size: 16px;
  --spacing: 4.5px;
  --radius: 12px;
  --font-heading: "Iowan Old Style", "Palatino Linotype", Georgia, "Liberation Serif", serif;
}

/* Green is for work that you do, and terracotta for work that someone else does for you. */
.mine { --hands: light-dark(#2f6b2a, #93cf85); --petal: light-dark(#f0c64a, #b8932c) }
.theirs { --hands: light-dark(#a8451f, #f2a583); --petal: light-dark(#f3b39a, #a55636) }

/* The frame */

h2 { font-family: var(--font-heading); font-size: 1.35rem }
.flow > section { border-top: 0; padding-top: 0 }
.emblem { width: 2.5rem; height: 2.5rem; color: var(--primary-text) }
.error-page { max-width: 32rem; margin: 2rem auto }

.back {
  display: inline-flex;
  align-items: center;
  gap: 0.35rem;
  width: fit-content;
  margin-bottom: -1rem;
  text-decoration: none;
}

.count {
  margin-inline-start: 0.35em;
  padding: 0.1em 0.5em;
  border-radius: 999px;
  background: #a8451f;
  color: white;
  font-size: 0.85em;
}

/* A screen's main column, with a drawing beside it. */
.beside { display: grid; gap: 2rem; align-items: start }
.beside > * { min-width: 0; max-width: none }
.beside figure { display: grid; gap: 0.5rem; margin: 0 }
.beside figcaption { color: var(--muted-foreground); font-size: 0.9rem; text-align: center }
.beside > .guide { order: -1 }

@media (min-width: 56rem) {
  .beside { grid-template-columns: 1fr 23rem; gap: 3rem }
  .beside > figure { position: sticky; top: 5.5rem }
  .beside > .guide { order: 0 }
}

/* Forms */

legend { font-weight: 700 }
.roomy { gap: 2rem }
.roomy > form { max-width: none }
.pair { display: grid; grid-template-columns: 1fr 1fr; gap: 1rem; align-items: start }
.unit { padding-inline-end: 0.5rem; color: var(--muted-foreground) }
.own-name { overflow-wrap: anywhere }
.chips { --gap: 0.4rem }
.chips button { border-radius: 999px }

/* Lists */

.list > li { align-items: center; column-gap: 0.75rem }
.list small { white-space: normal }
.newcomers > li { flex-wrap: wrap }
.newcomers > li > div { flex: 1 1 12rem }
.newcomers .row { margin-inline-start: auto }
.cards { display: grid; gap: 1.25rem }
.cards:empty { display: none }
.stats dd { color: var(--hands) }

.first-steps { display: grid; grid-template-columns: repeat(auto-fit, minmax(15rem, 1fr)); gap: 1.25rem; padding: 0 }
.first-steps > li { --gap: 0.6rem; margin: 0; align-content: start }

/* Jobs */

.job label { flex: none }
.posted { min-width: 3.3rem }
.job-text { display: grid; flex: 1; min-width: 0; gap: 0.1rem; overflow-wrap: anywhere }
.job-text small { color: var(--muted-foreground) }
.job-text .beyond { color: var(--hands); font-weight: 600 }
.job-text .notes { font-style: italic; white-space: pre-line }

/* Trades */

.task {
  display: flex;
  align-items: center;
  gap: 0.85rem;
  padding-block: 0.6rem;
  border-top: 1px solid color-mix(in srgb, var(--hands) 18%, transparent);
}

.task input { flex: none; width: 1.5rem; height: 1.5rem; margin: 0 }
.task.done strong { color: var(--muted-foreground); text-decoration: line-through }
.task .last-tick { color: var(--hands) }
.verdict { display: flex; align-items: center; gap: 0.5rem; font-weight: 600 }
.verdict svg { flex: none }
.news small { margin-inline-start: 0.6rem }
.waiting-offer { padding-block: 0.75rem; background: light-dark(#fdf5dc, #2d2714) }

/* Signing in */

.sign-in { width: 100%; max-width: 24rem; margin-inline: auto }
.signed-out { visibility: hidden }
.sign-in-again { width: 26rem; border: 0; background: none; box-shadow: none }
.sign-in-again[open] { display: grid; gap: 1rem }
.sign-in-again > .row { order: -1 }
.sign-in-again::backdrop { background: var(--background) }
fieldset[name=code] { display: contents }
