.lighting { position: absolute; width: 0; height: 0 }

/* This is what makes a blush creep up, when a figure's colors change. */
.clay { transition: fill 0.5s, stroke 0.5s }

.crease { fill: #2b102038; transform: translate(0.6px, 1.6px) }
.crease.deep { fill: #2b102048; transform: translate(1px, 3.5px) }
.coil, .groove, .thumbprint { fill: none; stroke-linecap: round; stroke-linejoin: round }
.groove { stroke: #2b102050; stroke-width: 1.6 }
.thumbprint { stroke-width: 0.9 }
