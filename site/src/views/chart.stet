// A map of the kappa's mood against its water, with the course that its pile will take it on.
import ../rules/courtesy { Trouble }
import ../rules/forecast { forecast }
import ../rules/game { Game, Move }
import ../rules/temper { Dish, Mood, Temper, full_dish }
import ../words/captions { Caption, caption, longest_verdict, too_dry }

// A band of the chart is three cells across, except at the extremes.
data Band { middle: Int, cells: Int }

table rows(mood: Mood) -> Band {
  :bitter   => Band { middle: 0, cells: 1 }
  :cross    => Band { middle: 2, cells: 3 }
  :wary     => Band { middle: 5, cells: 3 }
  :warm     => Band { middle: 8, cells: 3 }
  :grateful => Band { middle: 10, cells: 1 }
}

table columns(dish: Dish?) -> Band {
  some(:dry)  => Band { middle: 0, cells: 1 }
  some(:low)  => Band { middle: 2, cells: 3 }
  some(:half) => Band { middle: 5, cells: 3 }
  some(:full) => Band { middle: 8, cells: 3 }
  none        => Band { middle: 5, cells: 9 }
}

const cell_width = 26
const cell_height = 18

fn x(water: Int) -> Int { 68 + water * cell_width }
fn y(liking: Int) -> Int { 194 - liking * cell_height }
fn point(temper: Temper) -> Text { "{x(temper.water)},{y(temper.liking)}" }

// What the chart has to show, which is worked out once for it and its strip.
pub type Reading { supposed: Game, is_supposed: Bool, caption: Caption }

// The course includes the move that you're `considering`, if that's something to say.
pub fn Reading.new(game: Game, considering: Move?) -> Reading {
  var supposed = game
  is_supposed = considering is some(move) and move is :offer(_) | :answer(_) and supposed.play(move)
  Reading { caption: caption(supposed), supposed, is_supposed }
}

// The gist of the chart, for a screen on which the chart itself is below the buttons.
pub view ChartStrip(game: Game, reading: Reading) {
  <div class="strip sheet" aria-hidden="true">
    <div class="gauges"><Gauges temper={game.temper}/></div>
    // There's room for the longest verdict, so that no button moves as it's pointed at or pressed.
    <div class="room" data-longest={longest_verdict(game)}>
      <p>
        if game.is_dry() {
          <b>{too_dry}</b>
        } else {
          <b>{reading.caption.verdict}</b>
          if reading.caption.upshot() is some(upshot) { <span>{upshot}</span> }
          if reading.is_supposed { <i>"if you do this"</i> }
        }
      </p>
    </div>
  </div>
}

view Gauges(temper: Temper) {
  <span>"Mood {temper.liking}: {temper.mood().name}"</span>
  <span class="water">"Water {temper.water}: {temper.dish().name}"</span>
}

pub view Chart(game: Game, reading: Reading) {
  live steps = forecast(reading.supposed)
  live course =
    [point(game.temper), point(reading.supposed.temper)] + @steps.map(step => point(step.after))

  <figure class="chart sheet">
    <h2 class="gauges"><Gauges temper={game.temper}/></h2>
    <svg viewBox="0 0 318 222" role="img" aria-label="A map of the kappa’s mood and water">
      <Grid/>
      for trouble in game.troubles() {
        if not game.mended.has(trouble) { <Goal trouble={trouble}/> }
      }
      <polyline class="course" class.supposed={reading.is_supposed} points={@course.join(" ")}/>
      for i, step in @steps key i {
        if step.dives { <Dive from={step.after}/> }
        <circle
          class="stop kind-{step.offer.kind().name}"
          cx={x(step.after.water)}
          cy={y(step.after.liking)}
          r="5"
        />
      }
      <g class="here" style.translate="{x(game.temper.water)}px {y(game.temper.liking)}px">
        <circle r="9"/>
        <ellipse cy="-7" rx="7" ry="3"/>
        <path d="M-3.5 0v1M3.5 0v1M-2 4.5h4"/>
      </g>
    </svg>
    <figcaption>
      if game.is_dry() {
        <b>{too_dry}</b>
      } else {
        if reading.is_supposed {
          "If you do this, and then hear it out:"
        } else {
          "If you hear it out now:"
        }
        <b>{reading.caption.verdict}</b>
        for i, detail in reading.caption.details() key i { <span>{detail}</span> }
      }
    </figcaption>
  </figure>
}

// The dive is curved, since it often goes back along the course. Its ripple is wide enough to show
// around the kappa.
view Dive(from: Temper) {
  to = Temper { ..from, water: full_dish }
  middle = (x(from.water) + x(to.water)) / 2

  <g class="dive">
    <path d="M{point(from)} Q{middle},{y(to.liking) + 24} {point(to)}"/>
    <circle cx={x(to.water)} cy={y(to.liking)} r="12"/>
  </g>
}

view Grid() {
  for mood in Mood.all {
    <text x="50" y={y(rows(mood).middle) + 4} text-anchor="end">{mood.name}</text>
    for dish in Dish.all {
      <g class="zone dish-{dish.name}"><Zone across={columns(dish)} down={rows(mood)}/></g>
    }
  }
  for dish in Dish.all {
    <text x={x(columns(dish).middle)} y="217" text-anchor="middle">{dish.name}</text>
  }
}

view Goal(trouble: Trouble) {
  <g class="goal">
    <Zone across={columns(trouble.dish)} down={rows(trouble.mood)}/>
    <text
      x={x(columns(trouble.dish).middle)}
      y={y(rows(trouble.mood).middle + rows(trouble.mood).cells / 2) + 5}
      text-anchor="middle"
    >
      if trouble.mood == :grateful {
        "{trouble.name}: spill it, then refill it"
      } else {
        {trouble.name}
      }
    </text>
  </g>
}

view Zone(across: Band, down: Band) {
  <rect
    x={x(across.middle) - across.cells * cell_width / 2}
    y={y(down.middle) - down.cells * cell_height / 2}
    width={across.cells * cell_width}
    height={down.cells * cell_height}
    rx="4"
  />
}
