.frame { position: absolute; inset: 0; display: grid; place-items: center; pointer-events: none }

.arrow {
  display: grid;
  place-items: center;
  width: 40px;
  height: 40px;
  border: 2px solid var(--dim);
  border-radius: 50%;
  background: color-mix(in srgb, var(--ink) 80%, transparent);
  color: var(--enamel);
}

.arrow :global(svg) { width: 26px; height: 26px }
