.welcome { display: grid; align-content: center; gap: 2rem 4rem; max-width: 62rem; min-height: 100dvh; margin-inline: auto; padding: 2rem 1.25rem }
h1 { font-size: clamp(2.2rem, 6vw, 3.2rem) }
.lead { font-size: 1.2rem }

ul { display: grid; align-content: start; gap: 1rem; margin: 0; padding: 0; list-style: none }
li { display: flex; gap: 0.75rem; margin: 0 }
li p { margin: 0 }
li > :global(svg) { flex: none; width: 1.4rem; height: 1.4rem; color: var(--primary-text) }

.emblem { width: 7rem; height: 7rem; stroke: var(--primary); stroke-width: 2 }
.band { fill: none }
.seat { fill: var(--selected) }
.seat.first { fill: var(--primary) }

@media (min-width: 52rem) {
  .welcome { grid-template-columns: 1fr 24rem }
  .way-in { grid-area: 1 / 2 / 3; align-self: center }
}
