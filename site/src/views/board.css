.board { grid-area: board; position: relative }
#board {
  position: absolute;
  inset: 0;
  overflow: hidden;
  border-radius: 0.75rem;
  touch-action: none;
  user-select: none;
  -webkit-tap-highlight-color: transparent;
}
#board:focus-visible { outline: 1px solid var(--line) }
#board.aiming { cursor: pointer }
#board > svg { position: absolute; inset: 0; width: 100%; height: 100%; will-change: transform }

.board :global(button) { background: var(--hedge); border: 1px solid var(--line) }

@media (max-width: 700px) {
  .board { margin-inline: -0.9rem }
}

/* Here the board may fill the window's height, so a finger needs room beside it to scroll. */
@media (max-width: 600px) and (orientation: landscape) {
  .board { margin-inline: 1.5rem }
}

/* The zoom buttons would cover a corner of the courtyard, and two fingers can do their job. */
@media (max-width: 700px) and (pointer: coarse) {
  .board :global(button) { display: none }
}
