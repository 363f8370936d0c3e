/* It fills the space that's left, and asks for no more than its min-height. */
.board {
  grid-area: room;
  contain: size;
  width: 100%;
  height: 100%;
  overflow: visible;
  user-select: none;
  touch-action: manipulation;
  -webkit-tap-highlight-color: transparent;
}

/* Of all that's drawn over the squares, only the people take clicks. */
.foreground, .foreground rect { pointer-events: none }
.target { cursor: pointer; outline: none; pointer-events: auto }
rect, .landing { fill: transparent }
.landing { stroke-width: 3; stroke-dasharray: 7 6; stroke-linecap: round; pointer-events: none }

@media (hover: hover) {
  .target:hover rect { fill: #ffffff30 }
  .target:hover .landing { fill: #ee3f8630; stroke: #ee3f86 }
}

/* A room that's as deep as it's wide would otherwise push the buttons off a phone's screen. */
@media (width < 52rem) and (orientation: portrait), (width < 33rem) {
  .board { contain: none; max-height: min(103vw, 100dvh) }
}
