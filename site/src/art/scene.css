.halo { fill: #fff8; stroke: #fff; stroke-width: 3 }
.eye-contact { stroke: #1f7fa3; stroke-width: 6; stroke-linecap: round; stroke-dasharray: 0 14 }
.spotlight { animation: dim 0.4s steps(5) }

.tag {
  font-size: 15px;
  font-weight: 800;
  text-anchor: middle;
  fill: #fff;
  stroke: #4a2a3a;
  stroke-width: 5;
  stroke-linejoin: round;
  paint-order: stroke;
}

.chatter { opacity: 0; animation: chatter 1.5s steps(14) infinite }

/* --x and --y are the other end of the motion. */
.hopping { animation: hop 0.14s steps(3, jump-start) }
.bumping { animation: bump 0.14s steps(2) }
.sidling { animation: sidle 0.6s steps(2) }
.advancing { animation: sidle 1s steps(3) }
.gliding { animation: glide 0.6s steps(7) }
.swiveling { animation: swivel 0.4s steps(3) }
.squashing { animation: squash 0.42s steps(2) }
.leaving { opacity: 0; animation: leave 0.8s steps(10) }

@keyframes dim { from { opacity: 0 } }
@keyframes chatter { 20%, 70% { opacity: 1 } to { translate: 0 -44px } }
@keyframes hop { from { translate: var(--x) var(--y) } 50% { transform: translateY(-9px) scale(0.94, 1.06) } }
@keyframes glide { from { translate: var(--x) var(--y) } }
@keyframes swivel { from { scale: 0.4 1.1 } 60% { scale: 1.15 0.95 } }
@keyframes bump { 50% { translate: calc(var(--x) / 7) calc(var(--y) / 7); scale: 1.1 0.9 } }

@keyframes sidle {
  from { translate: var(--x) var(--y) }
  25% { translate: calc(var(--x) * 0.75) calc(var(--y) * 0.75); transform: skewX(9deg) scale(1.1, 0.86) }
  50% { translate: calc(var(--x) * 0.5) calc(var(--y) * 0.5); transform: none }
  75% { translate: calc(var(--x) * 0.25) calc(var(--y) * 0.25); transform: skewX(-9deg) scale(1.1, 0.86) }
}

@keyframes squash {
  from { translate: var(--x) var(--y) }
  25% { translate: var(--x) var(--y); scale: 1.5 0.22 }
  55% { translate: 0 0; scale: 1.5 0.22 }
  80% { scale: 0.88 1.14 }
}

@keyframes leave {
  from, 70% { opacity: 1 }
  to { translate: 0 -76px; scale: 0.8 }
}
