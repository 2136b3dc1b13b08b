.scroller { overflow-x: auto }

.timeline {
  display: grid;
  grid-template-columns: fit-content(9rem) minmax(0, 1fr);
  min-width: 44rem;
  padding-inline-end: 1.25rem;
}

.lane-name { display: flex; align-items: center; padding-inline-end: 1.5rem; font-weight: 500; overflow-wrap: anywhere }
.lane-name, .lane-name + svg { border-bottom: 1px solid var(--border) }

svg { box-sizing: content-box; width: 100%; overflow: visible }
.grid { stroke: var(--border) }
.pair { stroke: var(--both); stroke-width: 2 }
circle { fill: var(--seat); stroke: var(--background); stroke-width: 1 }
.alone circle { fill: var(--background); stroke: var(--seat); stroke-width: 2 }
text { fill: var(--muted-foreground); font-size: 0.8rem; text-anchor: middle }
