.glaze { stroke: var(--grout); stroke-width: 0.035; stroke-linejoin: round }

/* A laid tile's --shade follows its heading, as if each caught the light differently. */
.glaze.kite { fill: hsl(40 58% calc(86% + var(--shade, 0) * 1%)) }
.glaze.dart { fill: hsl(203 62% calc(33% + var(--shade, 0) * 1%)) }

.arc { fill: none; stroke-width: 0.11 }
.arc.tip { stroke: var(--terracotta) }
.arc.tail { stroke: var(--turquoise) }

.rim { fill: #d9cbb0; stroke: #33281f; stroke-width: 0.07 }
.pool { fill: #7f8f8c; stroke: #4f4334; stroke-width: 0.07; transition: fill 0.6s }
.spout { fill: #efe4cd; stroke: #4f4334; stroke-width: 0.04 }
.splash, .ripple, .jet { fill: none; stroke: #eafcff; stroke-width: 0.04; stroke-opacity: 0 }
.jet { stroke: #4f4334; stroke-opacity: 0.7; stroke-linecap: round }

.flowing .pool { fill: #1aa6dc; stroke: #0c5f88 }
.flowing .spout { fill: white; stroke: #b5ecff }
.flowing .splash { stroke: #6fd8ff; stroke-width: 0.2; animation: splash 1.1s ease-out }
.flowing .ripple { animation: ripple 2.4s linear infinite }
.flowing .ripple.late { animation-delay: -1.2s }
.flowing .jet {
  stroke-opacity: 0.9;
  stroke-width: 0.065;
  stroke: white;
  stroke-dasharray: 0.07 0.13;
  animation: jet 0.6s linear infinite;
}

@keyframes splash { from { stroke-opacity: 1 } to { r: 3.5px } }
@keyframes ripple { from { r: 0.2px; stroke-opacity: 0.8 } }
@keyframes jet { to { stroke-dashoffset: -0.2 } }
