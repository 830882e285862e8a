main {
  display: grid;
  grid-template:
    ".        board" 1fr
    "header   board"
    "scores   board"
    "remark   board"
    "controls board"
    ".        board" 1fr
    / 21rem minmax(0, 125dvh);
  justify-content: center;
  gap: 1rem 2rem;
  min-height: 100dvh;
  padding: 0.75rem 1rem 0.75rem 2.5rem;
  color: var(--ivory);
  background: radial-gradient(circle at 62% 48%, #27564e, var(--garden) 70%);
}

header { grid-area: header; display: grid; gap: 0.9rem }
h1 { margin: 0; font: 2.5rem / 1 var(--font-heading); letter-spacing: 0 }
h1 span { display: block; color: var(--gold); font-style: italic }
header p { margin: 0; color: var(--faded) }

@media (max-width: 700px) {
  main {
    grid-template: "header" "scores" "board" minmax(17rem, 1fr) "remark" "controls" / minmax(0, 1fr);
    gap: 0.4rem;
    padding: 0.75rem 0.9rem 0.25rem;
  }
  header { gap: 0.5rem }
  h1 { font-size: 1.5rem }
  h1 span { display: inline }
  header p { font-size: 0.8rem; line-height: 1.3 }
}
