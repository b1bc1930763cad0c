// The end of a spring night: the lantern that you lit, or every reason that you lost.
import ../art/prize { PrizeLantern }
import ../rules/game { Game }
import ../rules/nights { Night }
import ../rules/winning { lantern_earned }
import ../words/outcomes { lantern_name, reasons_lost }
import ../words/transcript { heading }
import ./account { Account, Memories }
import ./headline { Headline }
import ./night_list { Keepsake, NightList }
import ./take_back { TakeBack }

pub view Homecoming(game: Game, night: Night, has_asked_grandmother: Bool, on.restart) {
  var is_choosing = false

  live lantern = lantern_earned(game, has_asked_grandmother)

  <main class="homecoming">
    <div class="lantern"><PrizeLantern lantern={@lantern}/></div>
    <Headline
      id="homecoming"
      overline={heading(game.occasion)}
      title={if @lantern is none { "The night is lost" } else { lantern_name(@lantern) }}
    />
    if @lantern is none {
      <Regrets game={game}/>
    } else {
      <p class="score">"You won in {game.burned} marks. Par is {night.par}."</p>
      if @lantern == :paper {
        <p class="muted">"For gold, win at par without asking Grandmother."</p>
      }
    }
    <div class="row">
      <TakeBack/>
      <button class.primary={@lantern is none} on.click={if event.click_count < 2 { on.restart() }}>
        "Try again"
      </button>
      <button class.primary={@lantern is not none} on.click={@is_choosing = true}>
        "Choose a night"
      </button>
    </div>
    if @lantern is not none { <Keepsake/> }
  </main>
  if @is_choosing { <NightList on.close={@is_choosing = false}/> }
}

view Regrets(game: Game) {
  <Account class="reasons" title="What went wrong">
    <ul>
      for reason in reasons_lost(game) { <li>{reason}</li> }
    </ul>
  </Account>
  <Memories game={game} unanswered={game.ledger.pile(:you)}/>
}
