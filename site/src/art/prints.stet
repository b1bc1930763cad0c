// A picture for each ending, and one for lighting all of spring's lanterns.
import ../rules/courtesy { Trouble }
import ../rules/ending { Ending }
import ../rules/temper { Temper, bitter, grateful }
import ./kappa { Kappa }
import ./scenery { Fireflies, Landscape, Lantern, Petals, Rock, Sky }
import ./villager { Villager }

const fond = Temper { liking: 8, water: 9 }

table sky(ending: Ending) -> Sky {
  :festival         => :moonlight
  :fish_at_the_door => :dawn
  :endless_bow      => :sunset
  :oath             => :storm
  :empty_river      => :winter
}

pub view Print(ending: Ending, mended: [Trouble], description: Str) {
  <svg class="print print-{ending.name}" viewBox="0 0 960 440" role="img" aria-label={description}>
    <Landscape sky={sky(ending)} mended={mended}/>
    match ending {
      :festival => <Festival/>
      :fish_at_the_door => <FishAtTheDoor/>
      :endless_bow => <EndlessBow/>
      :oath => <Oath/>
      :empty_river => <EmptyRiver/>
    }
  </svg>
}

pub view RiverOfLanterns() {
  <svg
    class="print"
    viewBox="0 0 960 440"
    role="img"
    aria-label="You and the kappa sit together under cherry blossom, as twelve lanterns float downriver"
  >
    <Landscape sky={:spring} mended={Trouble.all}/>
    for i in reverse 0..12 {
      <g transform="translate({530 + i * 34} {372 - i * 9 + i % 2 * (40 - i)}) scale({1.25 - F64(i) * 0.055})">
        <path class="rings" d="M-26 26q26 8 52 0"/>
        <Lantern x={0} y={0}/>
      </g>
    }
    <g transform="translate(120 392) scale(-1 1)"><Villager pose={:nod}/></g>
    <g transform="translate(300 412) scale(-0.9 0.9)"><Kappa temper={grateful} pose={:hop}/></g>
    <Cucumber x={410} y={420}/>
    <Petals/>
  </svg>
}

view Festival() {
  for i, (x, y) in [(330, 120), (500, 150), (690, 110)] key i {
    <g class="firework" transform="translate({x} {y})" stroke="hsl({i * 55 + 350} 90% 75%)">
      <g style.animation-delay="{-i}s"><circle r="58"/><circle r="38"/><circle r="18"/></g>
    </g>
  }
  <path class="string inked" d="M0 0Q480 100 960 0"/>
  for i in 1..10 { <Lantern x={i * 96} y={22 + 2 * i * (10 - i)}/> }
  <Fireflies/>
  <g class="miller" transform="translate(70 368) scale(-0.8 0.8)"><Villager has_hat={false}/></g>
  <g class="child" transform="translate(180 416) scale(-0.62 0.62)">
    <Villager has_hat={false} pose={:hop}/>
  </g>
  <g transform="translate(312 392) scale(-1 1)"><Villager pose={:nod}/></g>
  <g transform="translate(622 380)"><Rock/><Kappa temper={grateful} pose={:hop}/></g>
  <path class="wood inked" d="M740 372h190l-26 32H766z"/>
  for (x, y) in [(800, 366), (870, 366), (812, 352), (860, 350), (836, 336)] key x {
    <Cucumber x={x} y={y}/>
  }
}

view FishAtTheDoor() {
  <g class="inked">
    <path class="plaster" d="M-4 150h264v250H-4z"/>
    <path
      class="shoji"
      d="M20 220h110v180H20zM20 265h110M20 310h110M20 355h110M57 220v180M94 220v180"
    />
    <path class="wood" d="M248 150h14v250h-14zM-4 396h290v16H-4zM150 214h86v8h-86z"/>
    <path class="thatch" d="M-4 30h190l130 146H-4z"/>
    <path class="string" d="M30 120l8 50M80 96l20 74M130 110l28 60M180 100l46 70M240 130l32 40"/>
    for x in [172, 214] {
      <g transform="translate({x} 222)">
        <path
          class="fish"
          d="M0 0v22q-26 34-4 76l-12 20 16-6 16 6-12-20q22-42-4-76M-11 48q11 7 22 0"
        />
        <circle cx="-3" cy="38" r="1.5"/>
      </g>
    }
  </g>
  for i in 0..4 {
    <g
      class="footprint"
      transform="translate({312 + i * 34} {398 + i % 2 * 18}) rotate(90) scale(0.15)"
    >
      <Handprint/>
    </g>
  }
  <svg x="560" y="268" width="200" height="122" viewBox="-112 -216 200 122">
    <Kappa temper={fond}/>
  </svg>
  <path class="rings" d="M590 388q70 14 140 0M560 394q100 26 200 0"/>
}

view EndlessBow() {
  <g transform="translate(312 392) scale(-1 1)"><Villager pose={:deep_bow}/></g>
  <g class="second" transform="translate(622 380)"><Rock/><Kappa temper={fond} pose={:bow}/></g>
  for i in 0..17 {
    <ellipse
      class="inked"
      cx={830 + (i * i * 5) % 13}
      cy={412 - i * 26}
      rx={62 - i * 2}
      ry="15"
      fill="hsl({i * 67} 35% 78%)"
    />
  }
  <Weather/>
}

view Oath() {
  <g transform="translate(790 350) scale(-0.8 0.8)"><Rock/><Kappa temper={bitter}/></g>
  <g transform="translate(130 392) scale(-1 1)"><Villager/></g>
  <Weather/>
  <g transform="translate(440 216) rotate(-4)">
    <path class="shoji inked" d="M-130-170h260v340h-260z"/>
    <path class="wood inked" d="M-146-184h292v16h-292zM-146 168h292v16h-292z"/>
    <path class="writing" d="M100-140v270M70-140v210M40-140v96M10-140v70M-20-140v84M-50-140v56"/>
    <g class="seal" transform="translate(-36 76)"><Handprint/></g>
  </g>
}

view EmptyRiver() {
  <g transform="translate(312 392) scale(-1 1)"><Villager pose={:bow}/></g>
  <g transform="translate(622 380)"><Rock/></g>
  <Cucumber x={622} y={370}/>
  <path class="eyes" d="M800 330l26 9q-20 10-26-9M868 330l-26 9q20 10 26-9"/>
  <Weather/>
}

// The picture's styles make these leaves, rain or snow.
view Weather() {
  for i in 0..44 {
    <g transform="translate({(i * i * 29 + i * 173) % 1000} {(i * 97) % 420})">
      <path class="falling" d="M0 0l-8 26" style.animation-delay="{-i * 370}ms"/>
    </g>
  }
}

view Cucumber(x: Int, y: Int) {
  <path
    class="cucumber inked"
    d="M{x - 34} {y - 10}q34 8 68-2 10 5 2 13-36 12-72 1-6-7 2-12m14 8h1m14 3h1m14-3h1m12-1h1"
  />
}

view Handprint() {
  <path d="M-24 60q-26-20-52-78 4-12 14-4 26 22 32-4l-4-44q8-12 16-2 18 56 38 0 10-8 15 4l-3 44q8 22 32 2 12-6 13 6-26 56-53 76-24 10-48 0z"/>
}
