.welcome { display: grid; gap: 2rem; align-content: center; max-width: 62rem; min-height: 100dvh; margin-inline: auto; padding: 2rem 1.25rem }
.welcome h1 { font-size: clamp(2.4rem, 6vw, 3.6rem); line-height: 1.05 }
.welcome h1 span { color: var(--hands) }
.welcome hgroup p { max-width: 30rem; margin-top: 0.75rem; font-size: 1.15rem }
.picture { max-width: 26rem }

@media (min-width: 56rem) {
  .welcome { grid-template-columns: 1fr 24rem; column-gap: 4rem; align-items: center }
  .welcome > :global(.sign-in) { grid-area: 1 / 2 / 3 }
}
