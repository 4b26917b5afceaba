.goal { display: flex; align-items: center; gap: 0.5rem; margin-top: -0.5rem }
.goal > :global(svg) { flex: none; color: var(--primary-text) }
.goal button { flex: none; margin-inline-start: auto; min-height: 0 }
