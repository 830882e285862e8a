.designer { width: 64rem; height: 44rem; max-width: 100vw; max-height: 100dvh; padding: 1.25rem }
form {
  display: grid;
  grid-template:
    "picks   sketch"
    "verdict sketch" minmax(4.5rem, 1fr)
    "finish  sketch"
    / 18rem minmax(0, 1fr);
  gap: 1rem 1.5rem;
  max-width: none;
  height: 100%;
}

.picks { grid-area: picks; display: grid; grid-template-columns: 1fr 1fr; gap: 0.75rem }
h2, .name { grid-column: span 2; margin: 0 }
select, input { width: 100%; min-width: 0 }

/* Its size doesn't follow its words, so the board stays still under a finger. */
.verdict { grid-area: verdict; overflow-y: auto }

.finish { grid-area: finish; display: flex; gap: 0.5rem }
.finish button { flex: 1; height: 2.75rem }

/* A compact window. This query has to agree with the one in app.css. */
@media (max-width: 700px), (max-height: 640px), (orientation: portrait) {
  .designer { height: 100dvh; margin-block: 0; padding: 0.6rem 0.9rem }
  form, .picks { gap: 0.4rem 0.75rem }
  h2 { font-size: 1.3rem }
}

/* A narrow window, as in app.css. */
@media (max-width: 600px), (orientation: portrait) {
  form {
    grid-template: "picks" "sketch" minmax(14rem, 1fr) "verdict" 5.4rem "finish" / minmax(0, 1fr);
  }
}
