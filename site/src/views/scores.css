dl { grid-area: scores; display: flex; justify-content: space-between; gap: 1rem; margin: 0 }
dl > div { min-width: 4rem }
dt { color: var(--faded); font-size: 0.8rem; font-weight: 400 }
dd { margin: 0; font: 2.1rem / 1.15 var(--font-heading); font-variant-numeric: lining-nums }
dd small { color: var(--faded); font-size: 1rem }
.water { color: var(--water) }

/* This has room for its longest remark, so that the buttons below it stay still. */
.remark {
  --headline-size: 1.35rem;
  grid-area: remark;
  min-height: calc(6.6rem + var(--extra-line));
  padding-top: 1rem;
  border-top: 1px solid var(--line);
}

/* A compact window. This query has to agree with the one in app.css. */
@media (max-width: 700px), (max-height: 640px), (orientation: portrait) {
  dd { font-size: 1.5rem }
  .remark {
    --headline-size: 1.2rem;
    min-height: calc(4.4rem + var(--extra-line));
    padding-top: 0;
    border: 0;
  }
}
