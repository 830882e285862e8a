.board { position: relative; height: 100dvh }
.board > svg { position: absolute; inset: 0; width: 100%; height: 100%; will-change: transform }
