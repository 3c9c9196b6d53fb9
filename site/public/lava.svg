<svg xmlns="http://www.w3.org/2000/svg" width="640" height="640">
  <filter id="lava" x="0" y="0" width="1" height="1" color-interpolation-filters="sRGB">
    <feTurbulence type="turbulence" baseFrequency="0.009" numOctaves="4" seed="11" stitchTiles="stitch"/>
    <feColorMatrix values="1.7 0 0 0 0  1.7 0 0 0 0  1.7 0 0 0 0  0 0 0 0 1"/>
    <feComponentTransfer>
      <feFuncR type="table" tableValues="1 1 .93 .8 .64 .48"/>
      <feFuncG type="table" tableValues=".8 .5 .3 .18 .1 .06"/>
      <feFuncB type="table" tableValues=".26 .07 .03 .03 .03 .03"/>
    </feComponentTransfer>
  </filter>
  <rect width="640" height="640" filter="url(#lava)"/>
</svg>
