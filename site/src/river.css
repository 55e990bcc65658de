/* The scene is an afternoon, or a night if the device is dark. */
.river {
  --sky: light-dark(#d5e9f3, #0d1b2e);
  --haze: light-dark(#fdeccb, #3a3350);
  --sun-disc: light-dark(#f9c35f, #e9e4d0);
  --far-dune: light-dark(#eecd92, #4b4058);
  --near-dune: light-dark(#e0b068, #3a3147);
  --bank: light-dark(#5c8a52, #1f3a33);
  --water: light-dark(#155e8a, #10354f);
  --wood: light-dark(#5b3d22, #b08d62);
}

.river {
  position: relative; display: grid; align-content: space-between; min-height: 180px; overflow: hidden;
  border-radius: var(--radius);
  background: linear-gradient(var(--sky), var(--haze) 70%);
}
.river > :not(.scenery) { position: relative }
h1 { margin: 0; padding: 0.8rem 1.2rem 0; font-size: 1.6rem; overflow-wrap: anywhere }

.scenery { position: absolute; inset: 0; width: 100%; height: 100% }
.scenery:dir(rtl), li svg:dir(rtl), li svg:dir(rtl) text { scale: -1 1 }
.sun { fill: var(--sun-disc) }
.far-dune { fill: var(--far-dune) }
.near-dune { fill: var(--near-dune) }
.bank { fill: var(--bank) }
.water { fill: var(--water) }

ol { display: flex; gap: 0.25rem; margin: 0; padding: 0 0.9rem 0.4rem; overflow: hidden; list-style: none }
li { display: grid; justify-items: center; flex: none; width: 92px; margin: 0 }
li svg { width: 80px; height: 92px; overflow: visible }
li bdi { max-width: 100%; padding-inline: 0.35rem; overflow: hidden; border-radius: 1rem; color: white; font-size: 0.78rem; text-overflow: ellipsis; white-space: nowrap }
.mine bdi { background: white; color: #155e8a; font-weight: 700 }

.sail { fill: #fffdf6; stroke: #00000026 }
.asked .sail { fill: #fbb03b }
.away svg { opacity: 0.45 }
.spar { fill: none; stroke: var(--wood); stroke-width: 1.6; stroke-linecap: round }
.hull { fill: #fffdf6 }
.stripe { fill: none; stroke: #c8452d; stroke-width: 2.5 }
text { fill: #12405e; font-size: 19px; font-weight: 700; transform-box: fill-box; transform-origin: center }

@media (width < 40rem) {
  h1 { padding-inline: 0.9rem; font-size: 1.25rem }
  ol { gap: 0; padding-inline: 0.4rem }
  li { width: 80px }
}
