/* It fills the space that's left, and asks for no more than its min-height. */
.board {
  grid-area: room;
  contain: size;
  width: 100%;
  height: 100%;
  overflow: visible;
  user-select: none;
  touch-action: manipulation;
  -webkit-tap-highlight-color: transparent;
}

/* A target takes clicks on all that's in it, apart from what only lights up. */
.target { cursor: pointer; outline: none; pointer-events: auto }
.foreground, .only-lights-up { pointer-events: none }

/* Tiles and landing rings can't be seen until the pointer is on their target. */
.tile, .landing { fill: transparent }
.landing { stroke-width: 3; stroke-dasharray: 7 6; stroke-linecap: round }

@media (hover: hover) {
  .target:hover .tile { fill: #ffffff30 }
  .target:hover .landing { fill: #ee3f8630; stroke: #ee3f86 }
}
