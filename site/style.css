@import "stet/look";

/* The blue of the Nile at Aswan, on the warm grays of its sand and granite. */
@palette { color: #155e8a; gray: warm }

:root {
  --radius: 0.7rem;
  --font-heading: "Iowan Old Style", "Palatino Linotype", Palatino, Georgia, "Noto Naskh Arabic", serif;
}

.brand { font-family: var(--font-heading) }
.brand svg { color: var(--primary-text) }
.chips { display: flex; flex-wrap: wrap; gap: 0.3rem }
.row-actions { display: flex; align-items: center; justify-content: end; gap: 0.4rem }
.narrow-form { max-width: 28rem }

.listing-form { width: min(100%, 46rem) }
dialog.listing-form { width: 46rem }
.field-row { display: grid; grid-template-columns: repeat(auto-fit, minmax(11rem, 1fr)); gap: 1rem }

/* Checkboxes and radio buttons as pills, which are easy to hit on a phone in the sun. */
.choices { display: flex; flex-flow: row wrap; gap: 0.4rem; padding: 0; border: 0 }
.choices legend { margin-block-end: 0.4rem; padding: 0; font-size: inherit; font-weight: 500 }
.choices label {
  display: flex; align-items: center; gap: 0.4rem; margin: 0; padding: 0.4rem 0.75rem;
  border: 1px solid var(--border); border-radius: 2rem; font-weight: 400; cursor: pointer;
}
.choices label input { margin: 0 }
.choices label:has(:checked) {
  border-color: var(--primary); background: color-mix(in oklab, var(--primary) 12%, transparent);
}
.choices .field-error { flex-basis: 100% }

.doorway { max-width: 28rem; padding-block-start: 8vh }
.doorway > .brand {
  display: flex; align-items: center; justify-content: center; gap: 0.5rem;
  font-size: 1.4rem; color: inherit; text-decoration: none;
}

.sign-in { width: 100%; max-width: 24rem; margin-inline: auto }
.signed-out { visibility: hidden }
.sign-in-again { width: 26rem; border: 0; background: none; box-shadow: none }
.sign-in-again[open] { display: grid; gap: 1rem }
.sign-in-again > .row { order: -1 }
.sign-in-again::backdrop { background: var(--background) }
fieldset[name=code] { display: contents }
