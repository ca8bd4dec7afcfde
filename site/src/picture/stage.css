.stage { position: relative; overflow: hidden; user-select: none; }

/* This is repainted at every frame, so it has a layer apart from the terminal's. */
.action { position: absolute; inset: 0; width: 100%; will-change: transform; }
