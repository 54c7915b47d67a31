.guesser { display: grid; gap: 0.15rem; margin-top: 0.6rem; padding-top: 0.6rem; border-top: 1px solid var(--border) }
.guesser-name { display: flex; gap: 0.3rem; align-items: center; font-weight: 600; overflow-wrap: anywhere }
.guesser-name .muted { font-weight: 400 }
.guess { display: flex; gap: 0.4rem; align-items: center; min-height: 1.6rem }
.guess small { flex: none; width: 1.6rem; color: var(--muted-foreground) }
.guess em { color: var(--muted-foreground) }
.locked { display: flex; gap: 0.3rem; align-items: center; color: var(--primary-text) }
.said { font-family: var(--font-heading); font-size: 1.2rem; overflow-wrap: anywhere }
.guesser-name .badge { margin-inline-start: auto }
.guess.right { color: var(--right-text); font-weight: 700 }
.wrong { color: var(--muted-foreground) }
