@import "stet/look";

@palette { color: #f2b63c; gray: cool }

:root {
  --ink: #0b141c;
  --enamel: #f4ecd9;
  --paint: #e2673b;
  --brass: #ffc845;
  --dim: #9db2bf;
  --line: #243645;
}

/* A finger has the same color on the hand, on its key and in the charts. */
.little { --finger: #ff8fa3 }
.ring { --finger: #c3a2ff }
.middle { --finger: #6fc3ff }
.index { --finger: #6fe3b4 }
.thumb { --finger: #ffa866 }

body { background: var(--ink) }
.game { display: grid; grid-template: minmax(0, 1fr) auto / minmax(0, 1fr); height: 100dvh; outline: none }
.stage { display: block; width: 100%; height: 100%; background: #162b3b }

@media (prefers-reduced-motion: reduce) {
  * { animation: none !important }
}
