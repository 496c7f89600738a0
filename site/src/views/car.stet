// The bare body of a car from above, in millimeters, with its nose to the right. It's only scenery.

const outline =
  "M -2050 -720 Q -1950 -900 -1600 -910 L 1350 -910 Q 1950 -890 2120 -600 Q 2230 -330 2230 0"
    + " Q 2230 330 2120 600 Q 1950 890 1350 910 L -1600 910 Q -1950 900 -2050 720 Q -2160 400 -2160 0"
    + " Q -2160 -400 -2050 -720 Z"

pub view Car() {
  <g class="conveyor">
    <path d="M -6000 -480 H 6000 M -6000 480 H 6000"/>
    <path class="rollers" d="M -6000 0 H 6000"/>
  </g>
  <path class="shadow" d={outline} transform="translate(40 70)"/>
  <path class="body" d={outline}/>
  <path class="roof" d="M -1190 -610 H 540 Q 620 0 540 610 H -1190 Q -1260 0 -1190 -610 Z"/>
  <rect class="opening" x="-770" y="-320" width="890" height="640" rx="70"/>
  <path class="opening" d="M 620 -580 L 1090 -720 Q 1330 0 1090 720 L 620 580 Q 700 0 620 -580 Z"/>
  <path
    class="opening"
    d="M -1270 -560 L -1620 -640 Q -1780 0 -1620 640 L -1270 560 Q -1340 0 -1270 -560 Z"
  />
  <CarSide/>
  <g transform="scale(1 -1)"><CarSide/></g>
}

view CarSide() {
  <path
    class="opening"
    d="M -290 650 H 520 L 900 770 H -290 Z M -410 650 H -1150 L -1350 770 H -410 Z"
  />
  <path
    class="crease"
    d="M 1200 760 Q 1800 700 2080 430 M 1300 330 Q 1800 320 2150 220 M -1720 690 Q -1950 640 -2080 480"
  />
}
