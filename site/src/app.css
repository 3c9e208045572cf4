main {
  display: grid;
  grid-template:
    "stage ." max(0px, 50dvh - 22rem)
    "stage header"
    "stage brief"
    "stage panel"
    "stage ." 1fr
    / minmax(0, 88dvh) 27rem;
  column-gap: clamp(1rem, 4vw, 4rem);
  justify-content: center;
  min-height: 100dvh;
  padding: 0 1.25rem;
  background: radial-gradient(circle at 33% 50%, #2a1a38, var(--night) 60%);
}

header {
  grid-area: header;
  display: flex;
  align-items: center;
  margin-bottom: 1rem;
  padding: 0.6rem 0;
  border-bottom: 1px solid var(--line);
}

h1 { margin: 0 auto 0 0; color: var(--ember); font-size: 1.25rem; font-style: italic; }

@media (max-width: 56rem) {
  main {
    grid-template: "header" "brief" "stage" "panel" 1fr / minmax(0, 36rem);
    padding: 0 0.75rem 1.5rem;
    background: var(--night);
  }

  header { margin-bottom: 0.6rem; }
  header button { padding-inline: 0.5rem; }
  h1 { font-size: 1.05rem; }
}

/* On a phone that's held sideways, the circle fits the height, and the rest scrolls beside it. */
@media (32rem < width <= 56rem) and (max-height: 32rem) {
  main {
    grid-template:
      "stage header"
      "stage brief"
      "stage panel"
      "stage ." minmax(1rem, 1fr)
      / min(88svh, 50%) minmax(0, 36rem);
    column-gap: 0.75rem;
    padding-bottom: 0;
  }
}
