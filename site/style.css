@import "stet/look";

/* The build works out the page's colors from this one. */
@palette { color: #5b3fc4 }

:root {
  --radius: 0.75rem;
  --font-heading: ui-serif, "Iowan Old Style", Georgia, "Liberation Serif", serif;
  --page: #f8f6fc;
  --well: #ebe7f5;
  --right-text: #15703b;

  /* Each ring has a color for its band, a tint to go behind text, and a shade for that text. */
  --red: #ee5a52;
  --red-tint: #fde5e2;
  --red-text: #ab251f;
  --gold: #eeae1f;
  --gold-tint: #fdf0cc;
  --gold-text: #7a5200;
  --blue: #2f9bdb;
  --blue-tint: #dceffc;
  --blue-text: #0f5c8e;
}

@media screen and (prefers-color-scheme: dark) {
  :root {
    --page: #121018;
    --well: #26222f;
    --right-text: #6fdc9a;
    --red-tint: #4a2222;
    --red-text: #ffa8a0;
    --gold-tint: #43350f;
    --gold-text: #f9d271;
    --blue-tint: #15354d;
    --blue-text: #93d0f7;
  }
}

/* Signing in */
.welcome { max-width: 56rem; padding-top: clamp(1.5rem, 7vh, 5rem) }
.welcome hgroup { text-align: center }
.welcome h1 { font-size: clamp(2.4rem, 8vw, 3.8rem) }
.welcome hgroup p { max-width: 34rem; margin-inline: auto; font-size: 1.1rem }
.welcome .alert { width: fit-content; margin-inline: auto }
.sign-in { width: 100%; max-width: 24rem; margin-inline: auto }
.signed-out { visibility: hidden }
.sign-in-again { width: 26rem; border: 0; background: none; box-shadow: none }
.sign-in-again[open] { display: grid; gap: 1rem }
.sign-in-again > .row { order: -1 }
.sign-in-again::backdrop { background: var(--background) }
fieldset[name=code] { display: contents }

/* What several screens use */
html, body { background: var(--page) }
h1, h2 { overflow-wrap: anywhere }
h1 { font-size: clamp(1.5rem, 5vw, 2rem) }
.card p { margin: 0 }
h2 { font-family: var(--font-heading); font-size: 1.45rem }
h3 { font-family: var(--font-sans); font-size: 0.95rem }
.brand { font-family: var(--font-heading); font-size: 1.25rem; white-space: nowrap }
.account-link { display: flex; gap: 0.5rem; align-items: center; color: inherit; text-decoration: none }
.eyebrow { color: var(--muted-foreground); font-size: 0.8rem; font-weight: 600; letter-spacing: 0.06em; text-transform: uppercase }
.halves { display: grid; grid-template-columns: repeat(auto-fit, minmax(min(17rem, 100%), 1fr)); gap: 1.25rem 2rem; align-items: center }
.pair-cards { display: grid; grid-template-columns: repeat(auto-fit, minmax(12rem, 1fr)); gap: 0.75rem; margin: 0; padding: 0; list-style: none }
.pair-cards > li { margin: 0; padding: 0.75rem; border: 1px solid var(--border); border-radius: var(--radius) }

/* Cards that are each one link, as for games and past rounds */
.tiles { display: grid; grid-template-columns: repeat(auto-fill, minmax(15rem, 1fr)); gap: 1rem; padding: 0; list-style: none }
.tiles h2 { margin: 0 }
.tiles p { overflow-wrap: anywhere }
.tiles + .columns { margin-top: 2.5rem }
.tiles:empty { display: none }
.tiles > li { position: relative; display: grid; gap: 0.4rem; align-content: start; justify-items: start; margin: 0 }
.tiles > li:hover { border-color: var(--primary) }
.tiles a { color: inherit; text-decoration: none }
.tiles a::after { content: ""; position: absolute; inset: 0 }
.past-rounds > li { gap: 0.1rem; justify-items: center }

/* An invitation, or a winner */
.trophy { width: 3.5rem; height: 3.5rem; color: var(--gold) }
.spotlight > button { align-self: center; justify-self: center }
.spotlight h2 { font-size: 2rem }
.spotlight { justify-items: center; align-items: center; padding-block: 2.5rem; text-align: center }

/* A game */
.game-nav { display: flex; gap: 0.15rem; padding: 0.2rem; border-radius: var(--radius); background: var(--well) }
.game-nav a { display: flex; gap: 0.4rem; align-items: center; padding: 0.4rem 0.8rem; border-radius: calc(var(--radius) - 0.2rem); color: var(--muted-foreground); font-weight: 600; text-decoration: none; white-space: nowrap }
.game-nav a[aria-current] { background: var(--card); color: var(--foreground); box-shadow: 0 1px 3px rgb(0 0 0 / 0.15) }
.game-notice { display: flex; flex-wrap: wrap; gap: 0.5rem 1rem; align-items: center }
.game-notice > * { margin: 0 }
.game-notice > :first-child { flex: 1 1 14rem; max-width: none; overflow-wrap: anywhere }
.game-columns { display: grid; grid-template-columns: minmax(0, 1fr) 18rem; gap: 1.25rem; align-items: start }
@media (max-width: 56rem) { .game-columns { grid-template-columns: minmax(0, 1fr) } }
.game-columns aside h2 { font-size: 1.2rem }
.game-screen form { max-width: none }
.players { display: grid; gap: 0.7rem; margin: 0; padding: 0; list-style: none }
.players > li { display: flex; gap: 0.6rem; align-items: center; margin: 0 }
.players > li > div:not(.floating-panel) { display: grid; flex: 1; min-width: 0; line-height: 1.25 }
/* A long name wraps, since cutting it short would hide a namesake's number. */
.player-name, .standings tr > :first-child, [role=menuitem] { white-space: normal; overflow-wrap: anywhere }
.player-name { font-weight: 600 }
.player-name .muted { font-weight: 400 }
.player-points, .total { font-weight: 700; font-variant-numeric: tabular-nums }
.player-points { min-width: 1.5rem; font-size: 1.2rem; text-align: end }
.standings tr > :first-child { min-width: 7rem; max-width: 38vw }
.guess-time { font-size: 1.1rem; font-weight: 600 }
.invite-code { padding: 0.5rem; border-radius: var(--radius); background: var(--muted); font-family: ui-monospace, monospace; font-size: 1.4rem; font-weight: 700; letter-spacing: 0.1em; text-align: center; user-select: all }

/* Writing a puzzle */
.idea { align-self: start; justify-self: start; margin-top: -0.5rem }
.red-clue { border-inline-start: 0.4rem solid var(--red) }
.gold-clue { border-inline-start: 0.4rem solid var(--gold) }
.blue-clue { border-inline-start: 0.4rem solid var(--blue) }

/* A round */
.next-round { display: flex; flex-wrap: wrap; gap: 0.75rem; align-items: center }
.next-round > * { margin: 0 }
.next-round > div { flex: 1 1 14rem }
.next-round [role=status] { font-size: 1.05rem; font-weight: 600 }
.steps { display: flex; gap: 0.25rem; margin-block: 0; padding: 0; list-style: none; font-size: 0.8rem }
.steps li { margin: 0; padding: 0.2rem 0.65rem; border-radius: 1rem; background: var(--muted); color: var(--muted-foreground) }
.steps li[aria-current] { background: var(--primary); color: var(--primary-foreground); font-weight: 600 }
.round-clock { min-height: 3.25rem; padding: 0.4rem 1rem; border-radius: var(--radius); background: var(--page) }
.round-clock small { flex-basis: 100%; overflow-wrap: anywhere }
.countdown { font-weight: 700; font-variant-numeric: tabular-nums; white-space: nowrap }
.panel, .panel .stack { --gap: 0.75rem }
.panel .status { align-items: baseline; white-space: normal; overflow-wrap: anywhere }
.panel h2 { font-size: 1.8rem }
.guess-field { height: 3rem; font-family: var(--font-heading); font-size: 1.4rem }

/* A round's result */
.verdict h2.triumph { color: var(--primary-text); font-size: 2.4rem }
.award { align-self: start; justify-self: start; padding: 0.4rem 0.9rem; border-radius: 2rem; background: var(--gold-tint); color: var(--gold-text); font-size: 1.1rem; font-weight: 700 }
.award.nothing { background: var(--muted); color: var(--muted-foreground); font-size: 1rem; font-weight: 600 }
.rulings { padding: 0.9rem 1rem; border-radius: var(--radius); background: var(--page) }
.rulings.owed { background: var(--gold-tint) }
.rulings.owed .segmented { gap: 0.4rem; background: none }
.rulings.owed button { background: var(--primary); color: var(--primary-foreground) }
.rulings.owed .segmented:has([aria-pressed=true]) [aria-pressed=false] { background: none; color: inherit }
.rulings ul { margin: 0; padding: 0; list-style: none }
.rulings li { display: flex; flex-wrap: wrap; gap: 0.25rem 1rem; align-items: center; justify-content: space-between; margin: 0.5rem 0 0 }
.spelling { font-family: var(--font-heading); font-size: 1.2rem }
.other-spellings summary { color: var(--muted-foreground); font-weight: 400 }
