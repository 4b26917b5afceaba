.neighbors { display: flex; max-width: 100%; align-items: center; justify-content: center; gap: 0.5rem; color: var(--primary-text); text-decoration: none }
.neighbor { display: grid; min-width: 0; justify-items: center; width: min(7rem, 24vw); line-height: 1.3 }
b { max-width: 100%; margin-top: 0.25rem; overflow: hidden; color: var(--foreground); text-overflow: ellipsis; white-space: nowrap }
small { color: var(--muted-foreground) }
