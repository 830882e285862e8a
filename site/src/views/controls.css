.controls { grid-area: controls; display: grid; gap: 0.6rem; align-content: start }

.hand {
  display: grid;
  grid-template: 5.5rem 2.75rem / repeat(4, minmax(0, 1fr));
  gap: 0.5rem;
  margin: 0;
  padding: 0;
  border: 0;
}
.hand button { height: 100%; padding-inline: 0.25rem }
.hand button:not(.primary) { color: var(--ivory); background: #ffffff0d; border: 1px solid var(--line) }
.hand button:not(.primary):enabled:hover { background: #ffffff1f }
.hand .primary, .shape { grid-column: span 2 }
.shape { font: 1.15rem var(--font-heading) }
.shape svg { width: auto; height: 78%; aspect-ratio: 1; transition: rotate 0.18s }
.hand button.shape[aria-pressed="true"] { background: #f5c25e1f; border-color: var(--gold); box-shadow: 0 0 0 1px var(--gold) }

.history { display: flex }
.history button { flex: 1; flex-direction: column; gap: 0.2rem; height: auto; padding: 0.45rem 0; font-size: 0.8rem }

@media (max-width: 700px) {
  .controls { gap: 0.25rem }
  .hand { grid-template-rows: 3.25rem 2.75rem }
}
