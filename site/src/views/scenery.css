.sky-high { stop-color: light-dark(#a9d3e3, #16263f) }
.sky-low { stop-color: light-dark(#fbeed6, #6a5670) }
.sun { fill: light-dark(#fff8e2, #efdfc0) }
.cloud { stroke: light-dark(#fff, #6f7c9c); stroke-width: 170; stroke-linecap: round; opacity: 0.45 }
.far-isle { fill: light-dark(#a3bfc0, #343f5a) }
.lighthouse { fill: light-dark(#fff, #aeb4c8) }
.sea { fill: light-dark(#7db4c2, #27425c) }
.glint { stroke: #fff; stroke-width: 22; stroke-linecap: round; opacity: 0.45 }
.lawn { fill: light-dark(#a8bf83, #36503f) }
.ground { fill: light-dark(#57624c, #1d2822) }
.meter { stroke: #fff; stroke-width: 14; opacity: 0.5 }
.visitor { fill: light-dark(#587580, #151f2c) }
