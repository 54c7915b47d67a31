.red { --ring: var(--red); --ring-tint: var(--red-tint); --ring-text: var(--red-text) }
.gold { --ring: var(--gold); --ring-tint: var(--gold-tint); --ring-text: var(--gold-text) }
.blue { --ring: var(--blue); --ring-tint: var(--blue-tint); --ring-text: var(--blue-text) }

.rings { position: relative; container-type: inline-size; width: 100%; max-width: 26rem; margin: 0 auto }
@media (max-width: 40rem) { .rings { max-width: 18rem } }
.rings svg { display: block; width: 100%; height: auto }
.wash { fill: var(--ring); opacity: 0.13; transition: opacity 0.8s }
.wash.absent { opacity: 0 }
.band { fill: none; stroke: var(--ring); stroke-width: 11; stroke-dasharray: 98 13 236 13; transition: stroke-width 0.8s, opacity 0.8s }
.band.absent { stroke-width: 4; stroke-dasharray: 0 5; stroke-linecap: round; opacity: 0.75 }

.ring-label {
  position: absolute;
  translate: -50% -50%;
  width: max-content;
  max-width: 42%;
  padding: 0.15em 0.55em;
  border-radius: 0.8em;
  background: var(--card);
  color: var(--ring-text);
  box-shadow: 0 1px 4px rgb(0 0 0 / 0.15);
  font-size: 5cqi;
  font-weight: 700;
  line-height: 1.3;
  text-align: center;
  overflow-wrap: anywhere;
  animation: appear 0.5s;
}

.ring-label.longer { font-size: 4cqi }
.ring-label.longest { font-size: 3.4cqi }
.ring-label.red { left: 50%; top: 19% }
.ring-label.gold { left: 22%; top: 76% }
.ring-label.blue { left: 78%; top: 76% }
.ring-label.center { left: 50%; top: 55%; max-width: 60%; background: var(--foreground); color: var(--background) }
.ring-label.absent { background: none; box-shadow: none; font-size: 9cqi; opacity: 0.6 }

.rings-icon { flex: none; width: 2rem; height: 2rem }
:global(.spotlight) .rings-icon { width: 4rem; height: 4rem }
.rings-icon .band { stroke-width: 30; stroke-dasharray: 93 23 226 18; stroke-dashoffset: -2 }
.rings-icon .band.absent { stroke: var(--muted-foreground); stroke-width: 10; stroke-dasharray: none; opacity: 0.3 }

.pair { color: var(--muted-foreground); line-height: 1.9 }
.clue { padding: 0.15em 0.5em; border-radius: 0.7em; background: var(--ring-tint); color: var(--ring-text); font-size: 0.85em; font-weight: 700; overflow-wrap: anywhere }

@keyframes appear { from { opacity: 0; scale: 0.6 } }
@media (prefers-reduced-motion: reduce) { .ring-label { animation: none } }
