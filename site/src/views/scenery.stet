// The island park, in millimeters, with the ground at y = 0 and the sky above it. `tilt` is the
// ground's fall to the right, in degrees.

pub view Backdrop(tilt: F64) {
  <defs>
    <linearGradient id="sky" x2="0" y2="1">
      <stop class="sky-high" offset="0"/>
      <stop class="sky-low" offset="1"/>
    </linearGradient>
  </defs>
  <rect x="-4000" y="-3400" width="8000" height="2800" fill="url(#sky)"/>
  <circle class="sun" cx="2500" cy="-1250" r="330"/>
  <path
    class="cloud"
    d="M -3200 -2250 h 900 M -2850 -2400 h 850 M 1700 -2450 h 700 M 2100 -2310 h 950"
  />
  <path class="far-isle" d="M 1300 -700 q 600 -420 1100 -260 t 700 -130 t 900 60 V -700 Z"/>
  <path class="far-isle" d="M -4000 -700 v -180 q 500 -260 1000 -40 t 1300 220 Z"/>
  <path class="lighthouse" d="M 3230 -1160 l 25 -300 h -20 l 55 -90 l 55 90 h -20 l 25 300 Z"/>
  <rect class="sea" x="-4000" y="-710" width="8000" height="1060"/>
  <path
    class="glint"
    d="M 2200 -620 h 600 M 2330 -530 h 360 M -3100 -560 h 300 M -1700 -620 h 200"
  />
  <g transform="rotate({tilt})">
    <path class="lawn" d="M -4000 10 V -330 q 1800 -170 3800 -30 t 4200 20 V 10 Z"/>
    <rect class="ground" x="-4000" y="0" width="8000" height="800"/>
  </g>
}

// The things that stay put as the view follows the piece: a mark at each meter, and a visitor who
// is 1.7 m tall.
pub view Landmarks(near: F64, tilt: F64) {
  live meter = (near / 1000.0).round().to_int_clamped()

  for mark in @meter - 6..=@meter + 6 {
    <path class="meter" d="M {mark * 1000} 0 v {if mark == 0 { 150 } else { 80 }}"/>
  }
  <g class="visitor" transform="translate(-2450 0) rotate({-tilt})">
    <circle cy="-1590" r="110"/>
    <path d="M -130 -1440 h 260 q 70 0 80 80 l 45 560 h -75 l -45 -430 l 20 480 l -35 750 h -95 l -25 -720 l -25 720 h -95 l -35 -750 l 20 -480 l -45 430 h -75 l 45 -560 q 10 -80 80 -80 Z"/>
  </g>
}
