@import "stet/look";

@palette { color: #f2b63c; gray: cool }

:root {
  --ink: #0b141c;
  --enamel: #f4ecd9;
  --paint: #e2673b;
  --brass: #ffc845;
  --dim: #9db2bf;
  --line: #243645;
}

/* A finger has the same color on the hand, on its key and in the charts. */
.little { --finger: #ff8fa3 }
.ring { --finger: #c3a2ff }
.middle { --finger: #6fc3ff }
.index { --finger: #6fe3b4 }
.thumb { --finger: #ffa866 }

body { background: var(--ink) }

.game {
  display: grid;
  grid-template: "bar" auto "scene" minmax(0, 1fr) "console" auto / minmax(0, 1fr);
  height: 100dvh;
  background: var(--ink);
  color: var(--enamel);
  outline: none;
}

/* The player is still waving as the results appear, so those leave the console just as it was. */
.game.with-results { grid-template: "scene results" minmax(0, 1fr) "console console" auto / 46.5% minmax(0, 1fr) }
.with-results .rhythm { visibility: hidden }

.scene { grid-area: scene; position: relative; overflow: hidden }
.stage { display: block; width: 100%; height: 100%; background: #162b3b; user-select: none }

.console {
  grid-area: console;
  display: grid;
  grid-template-columns: minmax(0, 32rem) minmax(0, 28rem);
  justify-content: center;
  gap: 0.75rem 2rem;
  padding: 0.75rem 1rem 1.1rem;
  border-top: 1px solid var(--line);
}

.game dialog { border-color: var(--line); background: #13212d }

@media (max-width: 46rem) and (orientation: portrait) {
  .console { grid-template-columns: minmax(0, 1fr) }
  .game.with-results { grid-template: "scene" minmax(0, 1fr) "results" minmax(0, 2fr) "console" auto / minmax(0, 1fr) }
}

/* On a large screen that's played by its keyboard, the results have the whole height. */
@media (width > 46rem) and (height > 30rem) and (pointer: fine) {
  .game.with-results { grid-template-areas: "scene results" "console results" }
  .with-results .console { grid-template-columns: minmax(0, 32rem) }
  .with-results .rhythm { display: none }
}

@media (max-height: 30rem) {
  .console { grid-template-columns: minmax(0, 40rem); padding-block: 0.4rem 0.7rem }
  .rhythm { display: none }
}

@media (prefers-reduced-motion: reduce) {
  * { animation: none !important }
}
