.promise { gap: 0.9rem }
.promise > :global(:not(dialog)) { margin-block: 0 }
.words { font: 1.45rem/1.3 var(--font-heading) }

.notes { display: grid; gap: 0.5rem; margin: 0; padding: 1rem 0 0; border-top: 1px solid var(--border); list-style: none }
.notes li { justify-self: start; max-width: 88%; margin: 0; padding: 0.5rem 0.8rem; border-radius: var(--radius); background: var(--muted) }
.notes li.mine { justify-self: end; background: var(--selected) }
.notes p { margin: 0 }
.note-form { flex-wrap: nowrap }
