path { stroke-linejoin: round }

.foreseen { fill: #f5c25e24; stroke: var(--gold); stroke-opacity: 0.65; stroke-width: 0.035 }
.dead-end { fill: none; stroke: #ff2d3d; stroke-width: 0.26 }

.held { transition: translate 0.12s ease-out, rotate 0.18s ease-out }
.halo { fill: none; stroke: var(--gold); stroke-width: 0.2; animation: glow 0.9s infinite alternate }
.held.loose { opacity: 0.55; transition: rotate 0.18s ease-out }
.loose .halo { display: none }

@keyframes glow { to { stroke: white } }
