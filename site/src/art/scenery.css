.leaf { transform-origin: -36px 0; transition: transform 0.6s steps(7) }
.leaf.open { transform: skewY(24deg) scaleX(0.26) }
