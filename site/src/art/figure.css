/* Everything moves in steps, at about twelve to the second, as stop motion does. */
.figure { transition: scale 0.5s steps(6) }
.figure.pink { scale: 0.9 0.84 }

.head {
  transform-origin: 0 22px;
  animation: mingle 3.4s steps(4) infinite alternate;
  animation-play-state: var(--mingling, running);
}

.arm.waving { animation: raise 0.3s steps(4), flap 0.2s 0.3s steps(3) infinite alternate }
.sweat { animation: trickle 1.4s steps(14) forwards }

@keyframes mingle { from { rotate: -3deg } to { rotate: 3deg } }
@keyframes raise { from { transform: rotate(-70deg) scale(0.4) } 75% { transform: scale(1, 1.2) } }
@keyframes flap { from { transform: rotate(-14deg) skewX(6deg) } to { transform: rotate(8deg) skewX(-8deg) } }
@keyframes trickle { to { translate: -2px 16px } }
