.stage {
  grid-area: stage;
  position: sticky;
  top: 1.25rem;
  align-self: start;
  display: grid;
  grid-template: 1fr auto auto / minmax(0, 1fr);
  gap: 0.4rem;
  min-height: calc(100dvh - 2.5rem);
}

.set { position: relative; display: grid; grid-template: "room" 1fr / minmax(0, 1fr) }
.controls { display: flex; flex-wrap: wrap; gap: 0.6rem; align-items: center; justify-content: center }
.turns { min-width: 4.2rem; color: var(--faded); text-align: center }

.remark {
  display: grid;
  place-items: center;
  min-height: 2lh;
  margin: 0;
  font: italic 1.25rem / 1.2 var(--font-story);
  text-align: center;
}

/* The stage may be taller than this window, and then has to scroll with the page. */
@media (height < 28rem) { .stage { position: static } }

@media (width < 52rem) {
  .remark { font-size: 1.05rem }
  .controls { gap: 0.4rem }
  .controls :global(svg) { display: none }
  .turns { min-width: 0; font-size: 0.8rem }
}
