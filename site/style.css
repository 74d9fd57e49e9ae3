@import "stet/look";
@import "./screens.css";

@palette { color: #f2b63c; gray: cool }

:root {
  --ink: #0b141c;
  --enamel: #f4ecd9;
  --paint: #e2673b;
  --brass: #ffc845;
  --dim: #9db2bf;
  --line: #243645;
  --finger-little: #ff8fa3;
  --finger-ring: #c3a2ff;
  --finger-middle: #6fc3ff;
  --finger-index: #6fe3b4;
  --finger-thumb: #ffa866;
}

/* A finger has the same color on the hand, on its key and in the charts. */
.little { --finger: var(--finger-little) }
.ring { --finger: var(--finger-ring) }
.middle { --finger: var(--finger-middle) }
.index { --finger: var(--finger-index) }
.thumb { --finger: var(--finger-thumb) }

body { background: var(--ink) }

.game {
  display: grid;
  grid-template: "bar" auto "scene" minmax(0, 1fr) "console" auto / minmax(0, 1fr);
  height: 100dvh;
  background: var(--ink);
  color: var(--enamel);
  outline: none;
}

.scene { grid-area: scene; position: relative; overflow: hidden }
.stage { display: block; width: 100%; height: 100%; background: #162b3b; user-select: none }

.console {
  grid-area: console;
  display: grid;
  grid-template-columns: minmax(0, 32rem) minmax(0, 28rem);
  justify-content: center;
  gap: 0.75rem 2rem;
  padding: 0.75rem 1rem 1.1rem;
  border-top: 1px solid var(--line);
}

.game dialog { border-color: var(--line); background: #13212d }

@media (prefers-reduced-motion: reduce) {
  * { animation: none !important }
}
