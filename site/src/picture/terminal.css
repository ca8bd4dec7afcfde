.terminal { display: block; width: 100%; }

.departing { transform: translate(700px, 82px) rotate(-9deg) scale(0.5); }

@media (prefers-reduced-motion: no-preference) {
  .departing { animation: depart 46s linear -20s infinite; }
}

@keyframes depart {
  from { transform: translate(-20px, 165px) rotate(-5deg) scale(0.6); }
  70%, to { transform: translate(1320px, 10px) rotate(-10deg) scale(0.4); }
}
