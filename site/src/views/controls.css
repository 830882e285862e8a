.controls { grid-area: controls; display: grid; gap: 0.6rem; align-content: start }

.hand {
  display: grid;
  grid-template: calc(5.5rem - var(--extra-line)) 2.75rem / repeat(4, minmax(0, 1fr));
  gap: 0.5rem;
  margin: 0;
  padding: 0;
  border: 0;
}
.hand button { height: 100%; padding-inline: 0.25rem }
.hand button:not(.primary) {
  color: var(--ivory);
  background: var(--button-face);
  border: 1px solid var(--line);
}
.hand button:not(.primary):enabled:hover { background: var(--button-hover) }
.hand .primary, .shape { grid-column: span 2 }
.shape { font: 1.15rem var(--font-heading) }
.shape svg {
  --grout: var(--ivory);
  width: auto;
  height: 78%;
  aspect-ratio: 1;
  transition: rotate 0.18s;
}
.hand button.shape[aria-pressed="true"] {
  background: #f5c25e1f;
  border-color: var(--gold);
  box-shadow: 0 0 0 1px var(--gold);
}

/* Its button is where the shapes' buttons will be, so a double click can't land on "Lay it". */
.victory { display: grid; grid-template-rows: auto 1fr; height: 8.75rem }
.victory button { height: 2.75rem }
.victory p {
  display: flex;
  align-items: center;
  justify-content: center;
  gap: 0.75rem;
  margin: 0;
  font: 1.15rem var(--font-heading);
}
.prize { width: 2.75rem; height: 2.75rem; color: var(--faded); stroke-width: 1 }
.prize.earned { color: var(--gold); fill: var(--gold); animation: earn 0.7s ease-out }

@keyframes earn { from { scale: 0; rotate: -144deg } }

.history { display: flex }
.history button {
  flex: 1;
  flex-direction: column;
  gap: 0.2rem;
  height: auto;
  padding: 0.45rem 0;
  font-size: 0.8rem;
}
.history .stop { color: var(--gold); box-shadow: inset 0 0 0 1px var(--gold) }

/* A compact window. This query has to agree with the one in app.css. */
@media (max-width: 700px), (max-height: 640px), (orientation: portrait) {
  .controls { gap: 0.25rem }
  .victory { height: 6.5rem }
  .hand { grid-template-rows: calc(3.25rem - var(--extra-line)) 2.75rem }
}
