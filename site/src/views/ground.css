.wall { fill: none; stroke-linejoin: miter }
.footing { stroke: #0a1a1b; stroke-width: 1.5; stroke-opacity: 0.6 }
.stone { stroke: #9c5236; stroke-width: 1.15 }
.coping { stroke: #d3bd98; stroke-width: 0.62 }
.kerb { stroke: #2a211b; stroke-width: 0.14 }
.earth { fill: #3b3029 }
.pebbles { stroke: #50433a; stroke-width: 0.06; stroke-linecap: round }

.landing { animation: land 0.35s ease-out }

@keyframes land { from { scale: 0.2; rotate: -36deg } }
