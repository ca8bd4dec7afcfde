.controls { display: flex; flex-wrap: wrap; align-items: center; gap: 0.5rem 0.6rem; padding: 0.6rem 0.9rem; }
.play { min-width: 5.75rem; }

.clock {
  margin: 0 auto 0 0;
  color: var(--sign);
  font: 600 0.8rem var(--font-board);
  white-space: nowrap;
}

input[type=range] { width: 4.5rem; }
.alert { flex-basis: 100%; }
