ol { display: grid; grid-template-columns: repeat(12, 1fr); gap: 1rem 0; margin-block: 2rem; padding: 0; list-style: none }
li { display: grid; justify-items: center; gap: 0.25rem; margin: 0 }

.bead { display: grid; place-items: center; width: 2.5rem; height: 2.5rem; border: 2px solid; border-radius: 50% }
.kept { color: var(--success); background: var(--success-soft) }
.missed { color: var(--destructive); background: var(--destructive-soft) }
.open { color: var(--muted-foreground); border-style: dashed }
.away { border-color: transparent; color: var(--muted-foreground); background: var(--muted) }
.blank { color: var(--border) }

.recent { gap: 0.75rem }
.recent h3 { margin: 0; margin-inline-end: auto }
.figure { font-weight: 500; white-space: nowrap }
.recent ol { grid-template-columns: repeat(6, minmax(0, 1fr)); margin: 0; text-align: center }

@media (max-width: 48rem) {
  ol { grid-template-columns: repeat(6, 1fr) }
}
