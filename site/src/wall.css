.wall { display: block; width: 100%; max-width: 26rem; margin-inline: auto }
.sky { fill: light-dark(#f1f6f7, #1b2223) }
.soil { fill: light-dark(#c9b195, #54432f) }
.rule { stroke: light-dark(#d5dfe0, #333e40) }
.height, .landmark { text-anchor: end }
.height { font-size: 12px; font-weight: 600; fill: var(--foreground) }
.landmark { font-size: 11px; fill: var(--muted-foreground) }

.band { fill: var(--hands); fill-opacity: 0.16; stroke: var(--hands); stroke-width: 1.5 }
.who { font-size: 13px; font-weight: 600; text-anchor: middle; fill: var(--hands) }

.stem { stroke: #79a35f; stroke-width: 2.5 }
.leaf { fill: #79a35f }
.petal { fill: var(--petal) }
.heart { fill: var(--hands) }
.flower text { font-size: 12px; font-weight: 700; text-anchor: middle; fill: var(--background) }

.pin {
  display: inline-grid;
  flex: none;
  place-items: center;
  width: 1.7rem;
  height: 1.7rem;
  border-radius: 50%;
  background: var(--hands);
  color: var(--background);
  font-size: 0.85rem;
  font-weight: 700;
}
