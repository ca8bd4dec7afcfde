.stage { position: relative; overflow: hidden; user-select: none; }

/* This is repainted at every frame, so it has a layer apart from the terminal's. */
.action { position: absolute; inset: 0; width: 100%; will-change: transform; }

.invitation { position: absolute; top: 64%; left: 50%; border-radius: 2rem; box-shadow: 0 0 2rem #ffcf3f55; font-weight: 700; translate: -50% -50%; }

.reunion { opacity: 0; transition: opacity 0.5s; }
.lit { opacity: 1; transition-duration: 0.12s; }
.reunion circle { fill: #4b3a6b; stroke: var(--sign); stroke-width: 14; }
.reunion text { fill: var(--sign); font: 700 46px var(--font-board); text-anchor: middle; }

@media (max-width: 34rem) {
  .invitation { top: 38%; }
}
