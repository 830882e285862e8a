p { margin: 0; color: var(--faded); font-size: 0.92rem; line-height: 1.35 }

/* The view that draws a remark may give it a larger headline. */
.headline {
  margin-bottom: 0.25rem;
  color: var(--gold);
  font: var(--headline-size, 1.2rem) / 1.2 var(--font-heading);
}
.subheading { color: var(--gold) }
.bad .headline { color: var(--alarm) }
