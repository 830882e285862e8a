.current, .makers button {
  flex: 1;
  height: 2.5rem;
  color: var(--ivory);
  background: var(--button-face);
  border: 1px solid var(--line);
}
.current:hover, .makers button:hover, .plan:hover { background: var(--button-hover) }
strong { font: 1.1rem / 1.15 var(--font-heading); white-space: pre-wrap; overflow-wrap: anywhere }
.current strong {
  display: -webkit-box;
  -webkit-box-orient: vertical;
  -webkit-line-clamp: 2;
  overflow: hidden;
  line-height: 1.1;
  text-align: start;
}
small { color: var(--faded) }

.picker { width: 38rem }
.makers { display: flex; flex-wrap: wrap; gap: 0.4rem }
.makers button { gap: 0.3rem; padding-inline: 0.4rem; font-size: 0.875rem }
.plans { display: grid; grid-template-columns: repeat(3, minmax(0, 1fr)); gap: 0.4rem }
.plan {
  display: grid;
  justify-content: stretch;
  justify-items: center;
  align-content: start;
  gap: 0.2rem;
  padding: 0.7rem 0.2rem;
  border: 1px solid transparent;
  border-radius: 0.6rem;
  text-align: center;
}
.mine { display: grid; grid-template: 1fr auto / minmax(0, 1fr) }
.owner { display: flex; flex-wrap: wrap; justify-content: center }
.owner button { padding-inline: 0.5rem }
.owner small, .owner label { width: 100%; min-height: 1.2rem; text-align: center }
.plans:focus-visible { outline: none }
.plan[aria-current] { border-color: var(--gold) }
.plan svg { width: 100%; height: min(6.5rem, 18vw) }

.walls { fill: none; stroke: #b9714c; stroke-width: 5px; vector-effect: non-scaling-stroke }
.floor { fill: #3b3029 }
.start, .won .floor { fill: var(--ivory) }
.basins { fill: #94a5a1 }
.won .basins { fill: #1aa6dc }
.star { color: var(--gold) }
