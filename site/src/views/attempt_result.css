.result {
  position: absolute;
  inset: 0.5rem 0.5rem auto;
  display: grid;
  grid-template-columns: minmax(0, 1fr);
  gap: 0.7rem;
  max-width: 38rem;
  max-height: calc(100% - 1rem);
  margin-inline: auto;
  padding: 0.9rem 1.1rem;
  overflow-y: auto;
  border: 1px solid var(--line);
  border-radius: 0.8rem;
  background: color-mix(in srgb, var(--ink) 94%, transparent);
}

hgroup { display: flex; flex-wrap: wrap; align-items: baseline; justify-content: space-between; gap: 0 1rem }
hgroup p { margin: 0; color: var(--enamel) }
h2 { margin: 0; color: var(--brass); font-size: 1.3rem; font-weight: 900 }
