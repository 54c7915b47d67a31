.rules { display: grid; gap: 1rem; margin: 0; padding: 0; list-style: none; counter-reset: step }
.rules li { position: relative; margin: 0; padding-inline-start: 2.4rem; color: var(--muted-foreground); counter-increment: step }
.rules li::before { content: counter(step); position: absolute; inset-inline-start: 0; display: grid; place-items: center; width: 1.7rem; height: 1.7rem; border-radius: 50%; background: var(--well); color: var(--primary-text); font-weight: 700 }
.rules strong { display: block; color: var(--foreground); font-size: 1.05rem }

.example { width: 100%; max-width: 22rem; margin-inline: auto }
.example-choices { display: grid; grid-template-columns: 1fr 1fr; gap: 0.4rem }
.example-choices button { padding: 0.35rem 0.2rem; border: 2px solid var(--border); border-radius: var(--radius); background: var(--card); font-size: 0.85rem; font-weight: 600; text-align: center }
.example-choices button[aria-pressed=true] { border-color: var(--primary) }
