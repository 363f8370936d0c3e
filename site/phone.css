/* All that changes when the page has a phone's single column. That's in a narrow upright window, and
   in any window under 33rem wide, where the widest room doesn't fit beside the briefing.

   This sheet comes before the others, so each selector starts with `body` to outrank theirs. */
@media (width < 52rem) and (orientation: portrait), (width < 33rem) {
  body main {
    grid-template: "masthead" auto "briefing" auto "stage" 1fr "menu" auto / minmax(0, 1fr);
    gap: 0.7rem;
    padding: 0.7rem 0.4rem 1rem;
  }

  body button { padding-inline: 0.65rem; font-size: 0.9rem }

  body .masthead, body .briefing { padding-inline: 0.5rem }
  body .masthead { display: grid; grid-template-columns: 9.5rem 1fr; gap: 0.7rem; align-items: center }
  body .premise { margin: 0; font-size: 0.8rem; line-height: 1.2 }
  body .briefing { gap: 0.6rem; font-size: 0.9rem }
  body .briefing hgroup { padding: 0.6rem 0.9rem }
  body .briefing h2 { font-size: 1.1rem }
  body .legend { text-align: center }
  body .roster, body .keys { display: none }

  body .stage { position: static; align-self: stretch; min-height: 0 }

  /* A room that's as deep as it's wide would otherwise push the buttons off the screen. */
  body .board { contain: none; max-height: min(103vw, 100dvh) }

  /* There's too little wall for this card, so it sticks out above the room. */
  body .cornered { position: absolute; inset-inline: 0; bottom: calc(100% - 2.5rem) }
}
