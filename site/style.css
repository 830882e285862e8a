@import "stet/look";

@palette { color: #f0b84f; gray: warm }

:root {
  --font-heading: "Iowan Old Style", "Palatino Linotype", Palatino, Georgia, serif;
  --garden: #102726;
  --hedge: #173433;
  --ivory: #f3e8d2;
  --faded: #a9bfb8;
  --gold: #f5c25e;
  --terracotta: #d4633c;
  --turquoise: #3dbfb0;
  --water: #5fd0fb;
  --alarm: #ff7a70;
  --line: #ffffff26;
  --button-face: #ffffff0d;
  --button-hover: #ffffff1f;
  --grout: #3a322b;
}

button.ghost:enabled:hover { background: var(--button-hover) }
kbd { color: var(--ivory); font-size: 0.9rem }
dialog { color: var(--ivory); background: var(--hedge) }
dialog h2 { font: 1.6rem var(--font-heading); overflow-wrap: anywhere }

@media (prefers-reduced-motion: reduce) {
  * { animation: none !important; transition: none !important }
}

/* High-contrast colors skip a button that's picked, so none of ours may show through there. */
@media (forced-colors: active) {
  button:is([aria-pressed="true"], [aria-current]) {
    background: Highlight !important;
    border-color: CanvasText !important;
    box-shadow: none !important;

    &, * { color: HighlightText !important }
  }

  /* The theme has a color for what's disabled, which needn't be faded too. */
  :disabled, [aria-disabled="true"] { opacity: 1 !important }
  [aria-disabled="true"] { color: GrayText !important }

  /* The browser draws its own arrow here, and the room for ours would cut a name short. */
  select { padding-inline-end: 0 }
}

/* At the top, a toast covers the title, and leaves the paving and the buttons clear. */
.toasts { --toasts-inset: 0 auto auto 0 }
.toast { padding-block: 0.35rem; font-size: 0.85rem; line-height: 1.3 }
