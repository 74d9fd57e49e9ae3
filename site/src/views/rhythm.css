.rhythm { --roll-height: 3.2rem; min-width: 0 }
p { height: 1.4rem; margin: 0 0 0.15rem; overflow: hidden; font-size: 0.9rem; white-space: nowrap }
