@import "stet/look";

/* The blue of the Nile at Aswan, on the warm grays of its sand and granite. */
@palette { color: #155e8a; gray: warm }

:root {
  --radius: 0.7rem;
  --font-heading: "Iowan Old Style", "Palatino Linotype", Palatino, Georgia, "Noto Naskh Arabic", serif;
}

.brand { font-family: var(--font-heading) }
.brand svg { color: var(--primary-text) }
.chips { display: flex; flex-wrap: wrap; gap: 0.3rem }
.row-actions { display: flex; align-items: center; justify-content: end; gap: 0.4rem }
.narrow-form { max-width: 28rem }

.doorway { max-width: 28rem; padding-block-start: 8vh }
.doorway > .brand {
  display: flex; align-items: center; justify-content: center; gap: 0.5rem;
  font-size: 1.4rem; color: inherit; text-decoration: none;
}

.sign-in { width: 100%; max-width: 24rem; margin-inline: auto }
.signed-out { visibility: hidden }
.sign-in-again { width: 26rem; border: 0; background: none; box-shadow: none }
.sign-in-again[open] { display: grid; gap: 1rem }
.sign-in-again > .row { order: -1 }
.sign-in-again::backdrop { background: var(--background) }
fieldset[name=code] { display: contents }
