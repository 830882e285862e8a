path { stroke-linejoin: round }

.place { fill: var(--ivory); stroke: var(--grout); opacity: 0.45 }
.foreseen { fill: #f5c25e24; stroke: var(--gold); stroke-opacity: 0.65; stroke-width: 0.035 }
.dead-end { fill: none; stroke: #ff2d3d; stroke-width: 0.26 }

.held { transition: translate 0.12s ease-out, rotate 0.18s ease-out }
.halo { fill: none; stroke: var(--gold); stroke-width: 0.09 }
.beacon { fill: #10272655; stroke: var(--gold); stroke-width: 0.05 }
.held.loose { opacity: 0.55; transition: rotate 0.18s ease-out }
.loose .halo, .loose .beacon { display: none }

.choice circle { fill: var(--gold); stroke: var(--grout); stroke-width: 0.06 }
.choice text {
  fill: #241c12;
  font: bold 17px sans-serif;
  text-anchor: middle;
  dominant-baseline: central;
}

.inspected { fill: #f5c25ed9; stroke: var(--grout); stroke-width: 0.06 }
.blocker { fill: #f03540d9; stroke: var(--grout); stroke-width: 0.06 }
.rival { fill: #ffffff4d; stroke: #14100c; stroke-width: 0.08; stroke-dasharray: 0.2 0.12 }
