@import "stet/look";

/* Dry-season grassland. */
@palette { color: #55702c; gray: warm }

:root {
  --font-heading: Charter, "Bitstream Charter", "Iowan Old Style", Georgia, serif;

  /* Each seat keeps its color on every screen. */
  --front: light-dark(#c26a12, #eba24f);
  --rear: light-dark(#2570a8, #6db4e8);
  --both: light-dark(#55702c, #a0bf6c);
}

.seat-front { --seat: var(--front) }
.seat-rear { --seat: var(--rear) }

.fill-front { background: var(--front); fill: var(--front) }
.fill-rear { background: var(--rear); fill: var(--rear) }
.fill-both { background: var(--both); fill: var(--both) }
.fill-missed {
  background: repeating-linear-gradient(135deg, var(--muted-foreground) 0 1.5px, transparent 1.5px 6px);
  box-shadow: inset 0 0 0 1px var(--muted-foreground);
}

.swatch { display: inline-block; width: 0.7em; height: 0.7em; margin-inline-end: 0.5em; border-radius: 3px }
.legend { display: flex; flex-wrap: wrap; gap: 0.25rem 1.5rem; padding: 0; list-style: none }
.legend li { margin: 0 }
.prose { max-width: 46rem }

.form-page { max-width: 44rem }
.fields { display: grid; grid-template-columns: repeat(auto-fit, minmax(min(100%, 10rem), 1fr)); gap: 1rem }
fieldset.bare > label { margin-bottom: 0.375rem }
fieldset.bare { display: block; margin: 0; padding: 0; border: 0 }
.hint { display: block; margin-top: 0.25rem; color: var(--muted-foreground) }

.sign-in { width: 100%; max-width: 24rem; margin-inline: auto }
.signed-out { visibility: hidden }
.sign-in-again { width: 26rem; border: 0; background: none; box-shadow: none }
.sign-in-again[open] { display: grid; gap: 1rem }
.sign-in-again > .row { order: -1 }
.sign-in-again::backdrop { background: var(--background) }
fieldset[name=code] { display: contents }
