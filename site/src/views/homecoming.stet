// The end of a spring night: the lantern that you lit, or every reason that you lost.
import ../art/prize { PrizeLantern }
import ../rules/game { Game }
import ../rules/nights { Night }
import ../rules/winning { lantern_earned }
import ../words/outcomes { lantern_name, reasons_lost }
import ../words/transcript { heading, memory, tally }
import ./night_list { Keepsake, NightList }
import ./take_back { TakeBack }

pub view Homecoming(game: Game, night: Night, has_asked_grandmother: Bool, on.restart) {
  var is_choosing = false

  live lantern = lantern_earned(game, has_asked_grandmother)

  task move_focus { Window.focus("homecoming") }

  <main class="homecoming">
    <div class="lantern"><PrizeLantern lantern={@lantern}/></div>
    <hgroup>
      <p>{heading(game.occasion)}</p>
      <h2 id="homecoming" tabindex="-1">
        if @lantern is none { "The night is lost" } else { {lantern_name(@lantern)} }
      </h2>
    </hgroup>
    if @lantern is none {
      <Regrets game={game}/>
    } else {
      <p class="score">"You won in {game.burned} marks. Par is {night.par}."</p>
      if @lantern == :paper {
        <p class="muted">"For gold, win at par without asking Grandmother."</p>
      }
    }
    <div class="row">
      <TakeBack/>
      <button class.primary={@lantern is none} on.click={if event.click_count < 2 { on.restart() }}>
        "Try again"
      </button>
      <button class.primary={@lantern is not none} on.click={@is_choosing = true}>
        "Choose a night"
      </button>
    </div>
    if @lantern is not none { <Keepsake/> }
  </main>
  if @is_choosing { <NightList on.close={@is_choosing = false}/> }
}

view Regrets(game: Game) {
  live you_owe = game.ledger.pile(:you)

  <section class="reasons sheet">
    <h3>"What went wrong"</h3>
    <ul>
      for reason in reasons_lost(game) { <li>{reason}</li> }
    </ul>
  </section>
  <section class="remembered sheet">
    <h3>"The kappa remembers"</h3>
    <q>{tally(@you_owe.size)}</q>
    <ul>
      for id in @you_owe { <li>{memory(game, id)}</li> }
    </ul>
  </section>
}
