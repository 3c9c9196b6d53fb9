<svg xmlns="http://www.w3.org/2000/svg" width="400" height="400">
  <filter id="rock" x="0" y="0" width="1" height="1" color-interpolation-filters="sRGB">
    <feTurbulence type="fractalNoise" baseFrequency="0.03" numOctaves="5" seed="4" stitchTiles="stitch"/>
    <feColorMatrix values=".2 0 0 0 .07  .18 0 0 0 .06  .18 0 0 0 .065  0 0 0 0 1"/>
  </filter>
  <rect width="400" height="400" filter="url(#rock)"/>
  <path d="M0 0v400M100 0v400M200 0v400M300 0v400M400 0v400M0 0h400M0 100h400M0 200h400M0 300h400M0 400h400" stroke="#ffd9c0" stroke-opacity=".14" stroke-width="2"/>
</svg>
