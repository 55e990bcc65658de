@import "stet/look";

/* The blue of the Nile at Aswan, on the warm grays of its sand and granite. */
@palette { color: #155e8a; gray: warm }

:root {
  --sun: light-dark(#b45309, #fbbf5c);
  --sunlight: light-dark(#fdf1d8, #3a2c12);
  --radius: 0.7rem;
  --font-heading: "Iowan Old Style", "Palatino Linotype", Palatino, Georgia, "Noto Naskh Arabic", serif;
}

.brand, .panel h2, .party h3, .my-turn h2 { font-family: var(--font-heading) }
.chips { display: flex; flex-wrap: wrap; gap: 0.3rem }
.row-actions { display: flex; align-items: center; justify-content: end; gap: 0.4rem }
.whole-name { display: inline-block; max-width: 100%; text-decoration: inherit }
.narrow-form { max-width: 28rem }

.wide-form { width: min(100%, 46rem) }
dialog.wide-form { width: 46rem }

/* A phone has to scroll these forms, so their buttons stay in view. */
@media (width < 40rem) {
  dialog.wide-form { padding: 1rem 1rem 0 }
  dialog.wide-form footer { position: sticky; inset-block-end: 0; padding-block: 0.75rem; background: var(--popover) }
}

fieldset.bare { display: grid; gap: 1rem; padding: 0; border: 0 }
.hinted { display: grid; gap: 0.3rem }
.forecast { min-height: 1.5em; margin: 0 }
.forecast ul { columns: 15rem; margin: 0 0 0.4rem; padding: 0; list-style: none; overflow-wrap: anywhere }
.forecast li { margin: 0; break-inside: avoid }
.forecast .status { white-space: normal }
.field-row { display: grid; grid-template-columns: repeat(auto-fit, minmax(11rem, 1fr)); gap: 1rem }

/* Checkboxes and radio buttons as pills, which are easy to hit on a phone in the sun. */
.choices { display: flex; flex-flow: row wrap; gap: 0.4rem; padding: 0; border: 0 }
.choices legend { margin-block-end: 0.4rem; padding: 0; font-size: inherit; font-weight: 500 }
.choices label {
  display: flex; align-items: center; gap: 0.4rem; margin: 0; padding: 0.4rem 0.75rem;
  border: 1px solid var(--border); border-radius: 2rem; font-weight: 400; cursor: pointer;
}
.choices label input { margin: 0 }
.choices label:has(:checked) {
  border-color: var(--primary); background: color-mix(in oklab, var(--primary) 12%, transparent);
}
.choices .field-error { flex-basis: 100% }

.doorway { max-width: 28rem; padding-block-start: 8vh }
.doorway > .brand {
  display: flex; align-items: center; justify-content: center; gap: 0.5rem;
  font-size: 1.4rem; color: inherit; text-decoration: none;
}

.doorway > .offer-alert { margin-block-start: 1rem }
.doorway > .language { display: flex; width: fit-content; margin-inline: auto }
.sign-in button { width: 100%; min-height: 2.5rem }
.sign-in { width: 100%; max-width: 24rem; margin-inline: auto }
.signed-out { visibility: hidden }
.sign-in-again { width: 26rem; border: 0; background: none; box-shadow: none }
.sign-in-again[open] { display: grid; gap: 1rem }
.sign-in-again > .row { order: -1 }
.sign-in-again::backdrop { background: var(--background) }
fieldset[name=code] { display: contents }

/* ## The board */

.board { display: grid; grid-template-columns: repeat(auto-fit, minmax(min(24rem, 100%), 1fr)); gap: 2rem; align-items: start; margin-block-start: 1.5rem }
.panel { display: grid; gap: 0.75rem; min-width: 0 }
.panel > :not(dialog), .my-turn > * { margin: 0 }
.panel > .empty { padding: 1.5rem 1rem; border: 1px dashed var(--border); border-radius: var(--radius) }
.panel > header { display: flex; align-items: center; justify-content: space-between; gap: 1rem; min-height: 2.25rem }
.panel h2 { display: flex; align-items: center; gap: 0.5rem; margin: 0; font-size: 1.45rem }
.count {
  padding: 0.05rem 0.55rem; border-radius: 1rem; background: var(--muted); color: var(--muted-foreground);
  font: 600 0.85rem/1.5 var(--font-sans);
}

.places { margin: 0; padding: 0; list-style: none; border: 1px solid var(--border); border-radius: var(--radius); background: var(--card); overflow: hidden }
.places:empty { display: none }
.places > li { display: flex; align-items: start; gap: 0.85rem; margin: 0; padding: 0.75rem 0.9rem }
.places > li + li { border-block-start: 1px solid var(--border) }
.places > .mine { background: color-mix(in oklab, var(--primary) 8%, var(--card)) }
.position {
  display: grid; place-items: center; flex: none; width: 2.1rem; height: 2.1rem; border-radius: 50%;
  background: var(--primary); color: var(--primary-foreground); font-weight: 700;
}
.details { display: grid; flex: 1; gap: 0.15rem; min-width: 0; overflow-wrap: anywhere }
.details p { margin: 0 }
.names { display: flex; flex-wrap: wrap; align-items: baseline; gap: 0.1rem 0.5rem }
.names strong { font-size: 1.05rem }
.facts { display: flex; flex-wrap: wrap; gap: 0.1rem 0.9rem; color: var(--muted-foreground); font-size: 0.85rem }
.facts > span { display: flex; gap: 0.35rem }
.facts svg { flex: none; width: 1em; height: 1.5em }
.names time { margin-inline-start: auto; color: var(--muted-foreground); font-size: 0.8rem }

.my-turn { display: flex; border-radius: var(--radius); flex-wrap: wrap; align-items: center; justify-content: space-between; gap: 1rem; padding: 1.25rem 1.5rem }
.my-turn h2 { font-size: 1.6rem }
.my-turn :is(button, .button) { min-height: 3rem; padding-inline: 1.4rem; font-size: 1rem }

.places > .asked .position { background: var(--sun); color: var(--background) }
.places > .away .position { border: 2px dashed var(--muted-foreground); background: none; color: var(--foreground) }
.away-mark { display: flex; align-items: center; gap: 0.35rem; width: fit-content; padding: 0.1rem 0.6rem; border-radius: 1rem; background: var(--foreground); color: var(--background); font-size: 0.85rem; font-weight: 600 }
.away-mark time { white-space: nowrap }
.away-mark svg { flex: none; width: 1em; height: 1em }

.party { display: grid; border-radius: var(--radius); gap: 0.6rem; padding: 1rem }
.party > * { margin: 0 }
.party > header { display: flex; align-items: center; gap: 0.6rem }
.party h3 { margin: 0; margin-inline-end: auto; font-size: 1.2rem }
.party > header > time { font-size: 0.8rem }
.needs { color: var(--foreground); font-size: 0.95rem }
.needs svg { color: var(--muted-foreground) }
.guests { display: flex; flex-wrap: wrap; gap: 0 0.6rem; color: var(--muted-foreground); font-size: 0.9rem; overflow-wrap: anywhere }
.guests b { color: var(--foreground); font-weight: 600 }

.band { display: flex; flex-wrap: wrap; align-items: center; gap: 0.5rem 0.7rem; padding: 0.6rem 0.8rem; border-radius: calc(var(--radius) - 2px) }
.band.offer { background: var(--sunlight) }
.band.offer > svg { width: 1.6rem; height: 1.6rem; color: var(--sun) }
.band .details { flex-basis: 10rem; gap: 0 }
.band.waiting { background: var(--muted); color: var(--muted-foreground) }

.headcounts { display: grid; grid-template-columns: repeat(4, 1fr); gap: 0.4rem; text-align: center }
.headcounts > div { padding: 0.3rem 0.2rem; border-radius: calc(var(--radius) - 2px); background: var(--muted) }
.headcounts dt { margin: 0; color: var(--muted-foreground); font-size: 0.78rem; font-weight: 400 }
.headcounts dd { margin: 0; font-size: 1.15rem; font-weight: 700 }
.boatloads { display: grid; gap: 0.25rem; padding: 0; list-style: none }
.boatloads:empty { display: none }
.boatloads > .band { gap: 0.1rem 0.5rem; margin: 0; padding: 0.4rem 0.6rem }
.boatloads strong { flex-basis: 100%; min-width: 0; overflow-wrap: anywhere }
.boatloads small { flex: 1 1 5rem }
.boatloads .answers { gap: 0.3rem }
.boatloads .answers svg { display: none }
.boatloads ~ .waiting { flex-wrap: nowrap }
.boatloads ~ .waiting > svg { flex: none }

.skips { display: grid; gap: 0.2rem; font-size: 0.875rem; overflow-wrap: anywhere }
.caption { margin: 0; color: var(--muted-foreground); font-size: 0.78rem; font-weight: 600 }
.skips ul { margin: 0; padding: 0; padding-inline-start: 0.7rem; border-inline-start: 2px solid var(--border); list-style: none }
.skips li { margin: 0; padding-block: 0.1rem }
.skips b { font-weight: 600 }
.skips li span { color: var(--muted-foreground) }
.skips details { margin: 0; padding: 0; border: 0 }
.skips summary { width: fit-content; padding-block: 0.15rem; color: var(--primary-text); font-weight: 400 }
.declined { color: var(--muted-foreground); font-size: 0.875rem }

.traffic { display: grid; gap: 2rem; min-width: 0 }
.position.sailing { background: color-mix(in oklab, var(--primary) 14%, transparent); color: var(--primary-text) }
.places .skips { margin-block-start: 0.3rem }

.answers button:not(.primary) { background: var(--card); box-shadow: inset 0 0 0 1px var(--border) }
.answers { display: flex; flex-wrap: wrap; gap: 0.5rem }
.my-turn .details { flex-basis: 18rem; gap: 0.4rem }
.my-turn .details h2 { margin: 0 }
.my-turn:has(.my-offer) { border-color: var(--sun); background: var(--sunlight) }
.my-turn:has(.my-absence) { border: 2px dashed var(--muted-foreground); background: var(--muted) }
.offer-alert { position: sticky; inset-block-end: 5rem; border: 1px solid var(--sun); box-shadow: 0 4px 16px #0003; font-weight: 600 }
@media (width < 40rem) {
  .my-turn { padding: 1rem }
  .my-turn h2 { font-size: 1.35rem }
  .my-turn > :is(button, .button, .answers), .my-turn .answers > * { flex: 1 1 auto }
}

.how { display: grid; grid-template-columns: repeat(auto-fit, minmax(15rem, 1fr)); gap: 1rem 2rem; padding-block-start: 1.25rem; border-block-start: 1px solid var(--border) }
.how > div, .how h3 { margin: 0 }
.how p { margin: 0.2rem 0 0; color: var(--muted-foreground) }

/* ## The logbook */

.entries { margin: 0; padding: 0; list-style: none }
.entries > li { display: flex; align-items: start; gap: 0.7rem; margin: 0; padding-block: 0.45rem }
.entries > li + li { border-block-start: 1px solid var(--border) }
.entries > li > time { flex: none; width: 4.2rem; color: var(--muted-foreground); font-size: 0.8rem; line-height: 1.7rem }
.entries .names { padding-block-start: 0.15rem }
.entries .needs { color: var(--muted-foreground); font-size: 0.85rem }
.mark { display: grid; place-items: center; flex: none; width: 1.7rem; height: 1.7rem; border-radius: 50%; background: var(--muted); color: var(--muted-foreground) }
.mark svg { width: 0.95rem; height: 0.95rem }
.mark-offer { background: var(--sunlight); color: var(--sun) }
.mark-sail { background: var(--primary); color: var(--primary-foreground) }
.mark-decline { color: var(--destructive) }
#shares .wrap { min-width: 7rem }
.earlier { justify-self: start }
.pointer:dir(rtl) { scale: -1 1 }
