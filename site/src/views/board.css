.board { grid-area: board; position: relative }
.board > svg { position: absolute; inset: 0; width: 100%; height: 100%; will-change: transform }

@media (max-width: 700px) {
  .board { margin-inline: -0.9rem }
}
