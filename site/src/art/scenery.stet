// The river and the village beyond it, on a sheet of 960 by 440.
import ../rules/courtesy { Trouble }

// Each sky has gradients of its own, since several can be on the page at once.
pub table Sky | air: Literal          | water: Literal {
  sunset      | "url(#air-sunset)"    | "url(#water-sunset)"
  twilight    | "url(#air-twilight)"  | "url(#water-twilight)"
  storm       | "url(#air-storm)"     | "url(#water-storm)"
  moonlight   | "url(#air-moonlight)" | "url(#water-moonlight)"
  dawn        | "url(#air-dawn)"      | "url(#water-dawn)"
  winter      | "url(#air-winter)"    | "url(#water-winter)"
  spring      | "url(#air-spring)"    | "url(#water-spring)"
}

// The far bank shows which troubles have been mended.
pub view Landscape(sky: Sky, mended: [Trouble]) {
  <g class="landscape sky-{sky.name}">
    <Heavens sky={sky}/>
    <path
      class="far-hills"
      d="M0 200l90-62 70 40 110-84 34 4 120 96 110-40 120 36 130-66 176 70v80H0z"
    />
    <path class="mist" d="M150 168h230M250 184h220M690 176h230"/>
    <path class="near-hills" d="M0 206q110-40 240 4t280 0 250-6 190-4v80H0z"/>
    if sky == :spring { <Orchard/> }
    <Village mended={mended}/>
    <rect y="262" width="960" height="178" fill={sky.water}/>
    for i in 0..16 {
      <path
        class="ripple"
        style.animation-delay="{-i}s"
        d="M{(i * 277) % 900} {274 + i * 10}q12-5 24 0t24 0 24 0"
      />
    }
    <path class="bank" d="M0 318q130-14 250 22 150 20 196 56 24 20 30 44H0z"/>
    <Reeds x={218} y={346}/>
    <Reeds x={748} y={446}/>
    <Reeds x={930} y={440}/>
    if sky == :spring { <CherryBough/> } else { <Willow/> }
  </g>
}

view Heavens(sky: Sky) {
  <defs>
    <linearGradient id="air-{sky.name}" x2="0" y2="1">
      <stop class="zenith" offset="0"/>
      <stop class="horizon" offset="0.8"/>
    </linearGradient>
    <linearGradient id="water-{sky.name}" x2="0" y2="1">
      <stop class="shallows" offset="0"/>
      <stop class="depths" offset="1"/>
    </linearGradient>
  </defs>
  <rect width="960" height="264" fill={sky.air}/>
  for i in 0..28 {
    <circle class="star" cx={(i * i * 53 + i * 131) % 960} cy={(i * 47) % 130} r="1.2"/>
  }
  <circle class="halo" cx="838" cy="84" r="54"/>
  <circle class="orb" cx="838" cy="84" r="38"/>
  <path class="mist" d="M760 108h120M820 123h150"/>
}

view Village(mended: [Trouble]) {
  <path class="paddies" class.watered={mended.has(:sluice)} d="M0 240q240-12 480 0t480-2v26H0z"/>
  <path class="furrows" d="M0 248h960M6 256h960"/>
  for (x, y) in [(110, 240), (176, 236), (250, 242), (408, 238), (716, 240)] key x {
    <g transform="translate({x} {y})"><House is_crooked={not mended.has(:catfish) and x > 200}/></g>
  }
  <g transform="translate(468 256) scale(1.3)">
    <House is_crooked={false}/>
    <g transform="translate(26 -6)">
      <g class="wheel" class.turning={mended.has(:arm)}>
        <circle r="12"/>
        <path d="M-15 0h30M0-15v30M-11-11l22 22M11-11l-22 22"/>
      </g>
    </g>
  </g>
}

view House(is_crooked: Bool) {
  <g class="house" class.crooked={is_crooked}>
    <rect class="wall" x="-17" y="-15" width="34" height="16"/>
    <path class="roof" d="M-25-13l13-19h24l13 19z"/>
    <rect class="window" x="-9" y="-10" width="9" height="7"/>
  </g>
}

view Reeds(x: Int, y: Int) {
  <g transform="translate({x} {y})">
    <g class="reeds">
      <path d="M0 0q-2-40-14-66M6 0q2-50 6-84M12 0q6-30 22-52M-6 0q-8-24-24-36"/>
      <path class="cattail" d="M-11-58l-6-14M11-74l2-16"/>
    </g>
  </g>
}

view Willow() {
  <path class="bough" d="M-10 40Q70-6 230-2"/>
  for i in 0..9 {
    <path
      class="frond"
      style.animation-delay="{-i * 400}ms"
      d="M{8 + i * 24} {max(0, 28 - i * 6)}q12 30 6 {128 - i * 9 - (i % 3) * 14}"
    />
  }
}

view Orchard() {
  for x in [48, 212, 330, 560, 660, 790, 900] {
    <g transform="translate({x} {238 - x % 7})">
      <path class="trunk" d="M0 2v-18"/>
      <path class="blossom" d="M-16-12a10 10 0 0 1 0-20 17 15 0 0 1 32 0 10 10 0 0 1 0 20z"/>
    </g>
  }
}

view CherryBough() {
  <path class="bough" d="M-10 70Q110 16 330 6M70 42q50 14 84 46"/>
  for i in 0..26 {
    <g transform="translate({6 + i * 13} {max(0, 44 - i * 3) + (i * 37) % (76 - i * 2)}) rotate({i * 29})">
      <path
        class="blossom"
        d="M0-6a5 5 0 1 1 6 4 5 5 0 1 1-2 7 5 5 0 1 1-8 0 5 5 0 1 1-2-7 5 5 0 1 1 6-4"
      />
      <circle class="stamen" r="2.2"/>
    </g>
  }
}

// The kappa's seat, whose top is at the origin.
pub view Rock() {
  <ellipse class="wake" cy="32" rx="122" ry="15"/>
  <path class="rock inked" d="M-98 30q0-26 30-32 70-10 132 0 30 8 32 32-96 18-194 0z"/>
}

pub view Lantern(x: Int, y: Int) {
  <g transform="translate({x} {y})">
    <circle class="glow" r="42"/>
    <circle class="glow" r="29"/>
    <g class="inked">
      <ellipse class="paper" rx="15" ry="19"/>
      <path class="ribs" d="M-13-8h26M-15 0h30M-13 8h26"/>
      <path d="M-7-21h14v3h-14zM-7 18h14v3h-14z"/>
    </g>
  </g>
}

pub view Petals() {
  for i in 0..16 {
    <path
      class="petal"
      style.animation-delay="{-i * 730}ms"
      d="M{40 + (i * i * 37 + i * 211) % 820} {40 + (i * 67) % 300}q9-7 12 3-7 5-12-3"
    />
  }
}

pub view Fireflies() {
  for i in 0..12 {
    <circle
      class="firefly"
      style.animation-delay="{-i * 730}ms"
      cx={120 + (i * i * 37 + i * 211) % 740}
      cy={190 + (i * 67) % 190}
      r="2.2"
    />
  }
}
