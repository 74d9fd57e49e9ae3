.title {
  position: absolute;
  inset: 0 0 auto;
  padding: 4.5vh 1rem 5rem;
  background: linear-gradient(#0b141ce6, #0b141c99 55%, transparent);
  text-align: center;
  pointer-events: none;
  transition: opacity 0.9s;
}

.gone { opacity: 0 }
h1 { color: var(--enamel); font-size: clamp(1.6rem, min(7.6vw, 9vh), 4.6rem); font-weight: 900; line-height: 1; letter-spacing: -0.02em; text-transform: uppercase }
h1 span { color: var(--brass) }
.title p { margin: 0.6rem auto 0; color: var(--enamel); font-size: clamp(0.85rem, 2.6vh, 1.15rem) }
.title .best { margin-top: 0.1rem; color: var(--brass) }
.title button { margin-top: 0.7rem; pointer-events: auto }

/* A short picture has no room for the button above the advice, so it goes beside the heading. */
@media (max-height: 30rem), (max-width: 46rem) and (max-height: 39rem) {
  .title { display: grid; grid-template: minmax(2.75rem, auto) / 1fr auto 1fr; align-items: center; padding-top: 0.2rem }
  h1 { grid-area: 1 / 2; margin: 0; font-size: clamp(1.3rem, 5vw, 2rem) }
  .title button { grid-area: 1 / 3; justify-self: start; margin: 0 0 0 0.75rem }
  .title p, .title .best { grid-column: 1 / -1; margin-top: 0; font-size: 0.85rem }
}
