.advice {
  position: absolute;
  inset: auto 0.75rem 0.6rem;
  display: flex;
  align-items: center;
  gap: 0.75rem;
  width: fit-content;
  margin-inline: auto;
  padding: 0.45rem 1.1rem;
  border: 1px solid var(--line);
  border-radius: 1.3rem;
  background: color-mix(in srgb, var(--ink) 92%, transparent);
  color: var(--enamel);
  font-size: 1.05rem;
  font-weight: 600;
  text-align: center;
}

.urgent { background: var(--brass); color: var(--ink) }
.early { opacity: 0 }
p { margin: 0 }
button { flex: none }
