#sketch {
  grid-area: sketch;
  position: relative;
  border-radius: 0.75rem;
  background: var(--garden);
  cursor: pointer;
  touch-action: manipulation;
  user-select: none;
  -webkit-tap-highlight-color: transparent;
}
#sketch > svg { position: absolute; inset: 0; width: 100%; height: 100% }

.placed path { fill: none }
.placed.wrong path { fill: #f03540b3; stroke: var(--alarm); stroke-width: 0.14 }
.placed text {
  fill: white;
  stroke: #241c12;
  stroke-width: 4px;
  paint-order: stroke;
  font: bold 17px sans-serif;
  text-anchor: middle;
  dominant-baseline: central;
}

.cursor {
  display: none;
  fill: #f5c25e24;
  stroke: var(--gold);
  stroke-width: 2px;
  vector-effect: non-scaling-stroke;
}
#sketch:focus-visible .cursor { display: inline }

@media (hover: hover) {
  #sketch:hover .cursor { display: inline }
}
