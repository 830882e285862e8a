main {
  --extra-line: 0rem;
  display: grid;
  grid-template:
    ".        board" 1fr
    "header   board"
    "scores   board"
    "remark   board"
    "controls board"
    ".        board" 1fr
    / 21rem minmax(0, 125dvh);
  justify-content: center;
  gap: 1rem 2rem;
  min-height: 100dvh;
  padding: 0.75rem 1rem 0.75rem 2.5rem;
  color: var(--ivory);
  background: radial-gradient(circle at 62% 48%, #27564e, var(--garden) 70%);
}

/* A loss needs one more line for a note. The shapes' buttons give it up, so the board stays still. */
main.lost { --extra-line: 1.25rem }

header { grid-area: header; display: grid; gap: 0.9rem }
h1 { margin: 0; font: 2.5rem / 1 var(--font-heading); letter-spacing: 0 }
h1 span { display: block; color: var(--gold); font-style: italic }
header .row { --gap: 0.25rem }
header p { margin: 0; color: var(--faded) }

/* A compact window has smaller words and gaps, to leave the board its room. The parts of the page
   have to shrink together, so controls.css, designer.css and scores.css have this same query, and
   windows.tests checks that they agree. */
@media (max-width: 700px), (max-height: 640px), (orientation: portrait) {
  main { gap: 0.4rem 1rem; padding: 0.6rem 0.9rem 0.25rem }
  header { gap: 0.5rem }
  h1 { font-size: 1.5rem }
  h1 span { display: inline }
  header p { font-size: 0.8rem; line-height: 1.3 }
}

/* A narrow window has no room for the board beside the buttons, even if it's wider than it's tall. */
@media (max-width: 600px), (orientation: portrait) {
  main {
    grid-template: "header" "scores" "board" minmax(16rem, 1fr) "remark" "controls" / minmax(0, 1fr);
  }
}

@media (max-height: 460px) {
  header p { display: none }
}
