.blocks text { fill: white; font: 700 22px var(--font-sans); text-anchor: middle }

@media (prefers-reduced-motion: no-preference) {
  .swaying { animation: sway 5s ease-in-out infinite alternate }
  .tail { transform-origin: 24px -6px; animation: sway 1.7s ease-in-out infinite alternate }
}

@keyframes sway {
  from { rotate: -4deg }
  to { rotate: 5deg }
}
