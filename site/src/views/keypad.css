.keypad { display: grid; grid-template-columns: repeat(4, 1fr) 1.9fr; gap: 0.5rem }

.key {
  display: grid;
  place-content: center;
  justify-items: center;
  height: 4.4rem;
  min-width: 0;
  padding: 0;
  border: 2px solid var(--finger);
  border-radius: 0.7rem;
  background: color-mix(in srgb, var(--finger) 12%, var(--ink));
  box-shadow: 0 5px 0 color-mix(in srgb, var(--finger) 45%, var(--ink));
  color: var(--finger);
  transition: none;
  touch-action: none;
  user-select: none;
  -webkit-user-select: none;
}

.key[aria-pressed="true"] { translate: 0 5px; background: var(--finger); box-shadow: none; color: var(--ink) }
.key.grasping { outline: 3px solid var(--brass); outline-offset: 2px }
b { font-size: 1.45rem; line-height: 1.2 }
small { margin: 0; color: inherit; font-size: 0.72rem }
