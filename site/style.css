@import "stet/look";
@import "./phone.css";

@palette { color: #d92e75; gray: warm }

:root {
  --font-sans: ui-rounded, "Hiragino Maru Gothic ProN", "Trebuchet MS", system-ui, sans-serif;
  --font-heading: var(--font-sans);
  --font-story: Georgia, "Liberation Serif", serif;
  --font-size: 1rem;
  --radius: 12px;
  --ink: #40232f;
  --cream: #f8ecd4;
  --faded: #d3bcc6;
  --pink: #ff9dc0;
  --pressed-by-hand: inset 2px 3px 4px #fff7, inset -2px -4px 6px #5a2a1a38, 1px 4px 3px #1a0a1455;
}

body { background: #2a1927 }

/* One still sheet of dents lies over the whole page, and makes smooth shapes look handled. */
main::after {
  content: "";
  position: absolute;
  inset: 0;
  background: url(./dents.svg);
  mix-blend-mode: soft-light;
  opacity: 0.6;
  pointer-events: none;
}

main {
  position: relative;
  display: grid;
  grid-template: "masthead stage" auto "briefing stage" 1fr "menu stage" auto / 19.5rem minmax(0, 68rem);
  justify-content: center;
  gap: 1rem 2rem;
  min-height: 100dvh;
  padding: 1.25rem 2rem;
  background: radial-gradient(circle at 62% 45%, #5d3952, #2f1c2b 75%);
  color: var(--cream);
}

.masthead { grid-area: masthead }
.masthead h1, .masthead h1 svg { display: block; width: 100%; margin: 0 }
.premise { margin: 0.6rem 0 0; font: italic 1.05rem / 1.35 var(--font-story); color: var(--faded) }
.briefing { grid-area: briefing; display: grid; gap: 1.1rem; align-content: start }
.briefing hgroup { display: grid; gap: 0.2rem; padding: 0.9rem 1.1rem 1rem; rotate: -0.8deg }
.briefing h2 { margin: 0; font-size: 1.4rem; font-weight: 800; overflow-wrap: anywhere }
.briefing hgroup p { margin: 0; color: inherit; line-height: 1.35 }
.legend { margin: 0; font-size: 0.88rem; color: var(--faded) }

.slab, dialog {
  border: 0;
  border-radius: 20px 26px 18px 24px / 24px 17px 25px 19px;
  background: var(--cream);
  box-shadow: var(--pressed-by-hand);
  color: var(--ink);
}

dialog { width: min(46rem, 94vw); max-width: none }
dialog.compact { width: min(26rem, 94vw) }

button {
  min-height: 2.75rem;
  padding-inline: 0.9rem;
  border: 0;
  border-radius: 16px 20px 15px 19px / 19px 14px 20px 16px;
  background: #e9d3a8;
  box-shadow: var(--pressed-by-hand);
  color: var(--ink);
  font-weight: 700;
}

button.primary { background: #cf2a6f; color: #fff }
button:enabled:hover { filter: brightness(1.07) }
button:enabled:active { scale: 1.05 0.9 }

@media (height < 50rem) {
  main, .briefing { row-gap: 0.65rem }
  .premise { font-size: 0.92rem; line-height: 1.25 }
  .briefing hgroup { padding-block: 0.6rem 0.8rem; font-size: 0.9rem }
  .legend { font-size: 0.8rem }
}

@media (hover: none) { .keys { display: none } }

@media (width < 52rem) and (orientation: landscape) {
  main { grid-template-columns: 13rem minmax(0, 1fr); column-gap: 1rem; padding-inline: 1rem }
}

@media (prefers-reduced-motion: reduce) {
  main * { animation: none !important; transition: none !important }
}
