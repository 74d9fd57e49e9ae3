.title {
  position: absolute;
  inset: 0 0 auto;
  padding: 4.5vh 1rem 5rem;
  background: linear-gradient(#0b141ce6, #0b141c99 55%, transparent);
  text-align: center;
  pointer-events: none;
  transition: opacity 0.9s;
}

.gone { opacity: 0 }
h1 { color: var(--enamel); font-size: clamp(1.6rem, min(7.6vw, 9vh), 4.6rem); font-weight: 900; line-height: 1; letter-spacing: -0.02em; text-transform: uppercase }
h1 span { color: var(--brass) }
.title p { margin: 0.6rem auto 0; color: var(--enamel); font-size: clamp(0.85rem, 2.6vh, 1.15rem) }
.title .best { margin-top: 0.1rem; color: var(--brass) }
.title button { margin-top: 0.7rem; pointer-events: auto }
