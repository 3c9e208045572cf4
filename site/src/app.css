/* There are three layouts.

     Wide       over 56rem wide              The circle stays in view, beside the controls.
     Narrow     up to 56rem wide             Everything is in one column.
     Sideways   narrow, on a sideways phone  It's narrow, but with the circle beside the controls.

   A phone is a window with a side of 32rem or less, and it's sideways if that's only its height.
   The largest are over 56rem across, and get the wide layout. Other sheets ask only whether the
   window is wide or narrow, and all that's special to phones is at the end of this one. */

main {
  display: grid;
  grid-template:
    "stage ." max(0px, 50dvh - 22rem)
    "stage header"
    "stage brief"
    "stage panel"
    "stage ." 1fr
    / minmax(0, 88dvh) 27rem;
  column-gap: clamp(1rem, 4vw, 4rem);
  justify-content: center;
  min-height: 100dvh;
  padding: 0 1.25rem;
  background: radial-gradient(circle at 33% 50%, #2a1a38, var(--night) 60%);
}

header {
  grid-area: header;
  display: flex;
  align-items: center;
  margin-bottom: 1rem;
  padding: 0.6rem 0;
  border-bottom: 1px solid var(--line);
}

h1 { margin: 0 auto 0 0; color: var(--ember); font-size: 1.25rem; font-style: italic; }

/* The wide layout. */
@media (width > 56rem) {
  main > :global(.stage) { position: sticky; top: 1.5dvh; margin-top: 1.5dvh; }
}

/* The narrow layout. */
@media (width <= 56rem) {
  main {
    grid-template: "header" "brief" "stage" "panel" 1fr / minmax(0, 36rem);
    padding: 0 0.75rem 1.5rem;
    background: var(--night);
  }

  header { margin-bottom: 0.6rem; }
  header button { padding-inline: 0.5rem; }
  h1 { font-size: 1.05rem; }
}

/* A phone, whichever way it's held. */
@media (width <= 32rem), (height <= 32rem) {
  /* The circle is drawn small in any layout, so its names are enlarged to stay readable. */
  main :global(.seat > svg > text) { font-size: 19px; }

  /* The jam's names go above its rows, to leave room for fingers. The wide layout has enough. */
  @media (width <= 56rem) {
    main :global(.squares) { grid-template-columns: 1fr; }
    main :global(.lock) { justify-self: start; margin-top: 0.25rem; }
    main :global(.lock small) { margin-left: 0.4rem; }
  }

  /* The sideways layout. The circle fits the height, and the rest scrolls beside it. */
  @media (32rem < width <= 56rem) {
    main {
      grid-template:
        "stage header"
        "stage brief"
        "stage panel"
        "stage ." minmax(1rem, 1fr)
        / min(88svh, 50%) minmax(0, 36rem);
      column-gap: 0.75rem;
      padding-bottom: 0;
    }

    main > :global(.stage) { position: sticky; top: 1.5dvh; margin-top: 1.5dvh; }
  }
}
