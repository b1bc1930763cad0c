// The scene at the river, with the kappa's latest words and both piles.
import ../art/boat { Boat }
import ../art/kappa { Kappa }
import ../art/scenery { Fireflies, Landscape, Lantern, Petals, Rock, Sky }
import ../art/villager { Villager }
import ../rules/courtesy { Trouble }
import ../rules/game { Game }
import ../rules/ledger { Id }
import ../rules/occasion { Occasion }
import ../rules/temper { Temper }
import ../words/transcript { Line, Voice, lines }
import ./cues { Cues, cues_for }
import ./piles { Pile }

table sky(occasion: Occasion) -> Sky {
  :story(:first)  => :sunset
  :story(:second) => :twilight
  :story(:third)  => :storm
  :story(:fourth) => :moonlight
  :spring(_)      => :spring
}

// In spring, the village has nothing wrong with it but the night's own troubles.
fn untroubled(game: Game) -> List<Trouble> {
  if game.occasion is :story(_) { return game.mended }
  game.mended + Trouble.all.filter(trouble => not game.troubles().has(trouble))
}

fn lines_from(game: Game, from: Id) -> List<Line> {
  var told = List<Line>()
  for at in from..game.ledger.events.size { told.append(lines(game, at)) }

  told
}

pub view Stage(game: Game, fresh_from: Id) {
  <div class="stage">
    <svg
      viewBox="0 0 960 440"
      preserveAspectRatio="xMidYMax slice"
      role="img"
      aria-label="You kneel by the river, facing a {game.temper.mood().name} kappa with a {game.temper.dish().name} dish"
    >
      <Landscape sky={sky(game.occasion)} mended={untroubled(game)}/>
      if game.occasion is :spring(_) { <Petals/> } else { <Fireflies/> }
      <Lantern x={408} y={408}/>
      // The key draws the figures afresh for each move, which starts their animations.
      <Figures
        key={fresh_from}
        temper={game.temper}
        cues={cues_for(game.ledger.events[fresh_from..])}
      />
    </svg>
    <Talk key={fresh_from} lines={lines_from(game, fresh_from)}/>
    <Pile ledger={game.ledger} debtor={:you}/>
    <Pile ledger={game.ledger} debtor={:kappa}/>
  </div>
}

view Figures(temper: Temper, cues: Cues) {
  if cues.visitor is some(visitor) {
    <g transform="translate(455 312)"><Boat visitor={visitor}/></g>
  }
  <g class="you" transform="translate(312 392) scale(-1 1)"><Villager pose={cues.you}/></g>
  <g transform="translate(622 380)">
    <Rock/>
    <g class.diving={cues.dives}><Kappa temper={temper} pose={cues.kappa}/></g>
    if cues.splashes {
      <g class="splash after-{cues.kappa.name}">
        for i in 0..7 {
          <path
            class="drop"
            d="M{i * 13 % 30 - 15} 0q9 14 0 15-9-1 0-15"
            style.animation-delay="{350 + i * 60}ms"
          />
        }
      </g>
    }
  </g>
}

// There's room for one bubble, and the kappa has first claim on it. A screen reader hears all of
// this from the conversation instead.
view Talk(lines: [Line]) {
  live speaker = if lines.any(line => line.voice == :kappa) { Voice.kappa } else { Voice.you }
  live spoken = lines.filter(line => line.voice == @speaker and not line.speech.is_empty())
  live asides = lines.filter(line => line.voice is :narrator | :visitor).map(line => line.deed)

  <div class="talk" aria-hidden="true">
    if not @spoken.is_empty() {
      <div class="bubble from-{@speaker.name}">
        for i, line in @spoken key i { <p>{line.speech}</p> }
      </div>
    }
    // A new evening's news has a dialog of its own.
    if not @asides.is_empty() and not lines.any(line => line.voice == :heading) {
      <p class="caption">{@asides.join(" ")}</p>
    }
  </div>
}
