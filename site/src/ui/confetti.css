@media (prefers-reduced-motion: no-preference) {
  rect { animation: fall 2s ease-in forwards }
}

@keyframes fall {
  to { translate: 30px 640px; rotate: 700deg }
}
