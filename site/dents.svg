<svg xmlns="http://www.w3.org/2000/svg" width="400" height="400">
  <filter id="dents" x="0" y="0" width="1" height="1" color-interpolation-filters="sRGB">
    <feTurbulence type="fractalNoise" baseFrequency="0.03" numOctaves="2" stitchTiles="stitch"/>
    <feDiffuseLighting surfaceScale="3"><feDistantLight azimuth="235" elevation="30"/></feDiffuseLighting>
  </filter>
  <rect width="400" height="400" filter="url(#dents)"/>
</svg>
