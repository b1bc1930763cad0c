// The scene at the river, with the kappa's latest words and both piles.
import ../art/kappa { Kappa }
import ../art/scenery { Fireflies, Landscape, Lantern, Rock, Sky }
import ../art/villager { Villager }
import ../rules/evenings { Evening }
import ../rules/game { Game }
import ../rules/ledger { Id, Ledger }
import ../words/transcript { Line, lines }
import ./piles { Pile }

table sky(evening: Evening) -> Sky {
  :first  => :sunset
  :second => :twilight
  :third  => :storm
  :fourth => :moonlight
}

fn kappa_speeches(ledger: Ledger, from: Id) -> List<Text> {
  var told = List<Line>()
  for at in from..ledger.events.size { told.append(lines(ledger, at)) }

  told.filter(line => line.voice == :kappa).map(line => line.speech)
}

pub view Stage(game: Game, fresh_from: Id) {
  live speeches = kappa_speeches(game.ledger, fresh_from)

  <div class="stage">
    <svg
      viewBox="0 0 960 440"
      preserveAspectRatio="xMidYMax slice"
      role="img"
      aria-label="You kneel by the river, facing a {game.temper.mood().name} kappa with a {game.temper.dish().name} dish"
    >
      <Landscape sky={sky(game.evening)} mended={game.mended}/>
      <Fireflies/>
      <Lantern x={408} y={408}/>
      <g transform="translate(312 392) scale(-1 1)"><Villager/></g>
      <g transform="translate(622 380)"><Rock/><Kappa temper={game.temper}/></g>
    </svg>
    if not @speeches.is_empty() { <Bubble key={fresh_from} speeches={@speeches}/> }
    <Pile ledger={game.ledger} debtor={:you} tonight={game.evening}/>
    <Pile ledger={game.ledger} debtor={:kappa} tonight={game.evening}/>
  </div>
}

// A screen reader hears these words from the conversation instead.
view Bubble(speeches: [Text]) {
  <div class="bubble" aria-hidden="true">
    for i, speech in speeches key i { <p>{speech}</p> }
  </div>
}
