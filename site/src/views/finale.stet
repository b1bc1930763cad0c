// The last screen: the ending that you earned, and how things were left.
import widgets/dialog
import ../art/prints { Print }
import ../rules/courtesy { Trouble }
import ../rules/ending { Ending }
import ../rules/game { Game }
import ../story
import ../words/epilogues { epilogue }
import ../words/offers { wording }
import ../words/transcript { memory, tally }
import ../words/troubles { tale }
import ./take_back { TakeBack }

action play_again() {
  skip if running

  seen = copy story.place
  is_agreed = await dialog.confirm(
    "Start a new story?",
    detail: "These four evenings will be gone, and can’t be taken back. You keep the endings that you’ve seen.",
    accept: "Start over",
    decline: "Keep this story",
    is_destructive: true,
  )
  if is_agreed { story.make(:retry_story(seen, :story)) }
}

pub view Finale(game: Game, ending: Ending) {
  live you_owe = game.ledger.pile(:you)
  live kappa_owes = game.ledger.pile(:kappa)

  task move_focus { Window.focus("finale") }

  <main class="finale">
    <Print ending={ending} mended={game.mended} description={epilogue(ending).picture}/>
    <hgroup>
      <p class="bond">
        if ending.is_friendship { "A friendship" } else { "A grudge" }
      </p>
      <h2 id="finale" tabindex="-1">{epilogue(ending).title}</h2>
    </hgroup>
    <p class="story">{epilogue(ending).story}</p>
    <div class="row">
      <TakeBack/>
      <button class="primary" on.click={if event.click_count < 2 { play_again() }}>
        "Play again"
      </button>
    </div>
    <div class="accounts">
      <section class="village sheet">
        <h3>"The village"</h3>
        <ul>
          for trouble in Trouble.all {
            <li>
              "{tale(trouble).title}: "
              if game.mended.has(trouble) { <b>"mended"</b> } else { "not mended" }
            </li>
          }
        </ul>
      </section>
      <section class="remembered sheet">
        <h3>"The kappa remembers"</h3>
        <q>{tally(@you_owe.size)}</q>
        <ul>
          for id in @you_owe { <li>{memory(game, id)}</li> }
        </ul>
      </section>
      if not @kappa_owes.is_empty() {
        <section class="unreturned sheet">
          <h3>"It has yet to answer"</h3>
          <ul>
            for id in @kappa_owes.reversed() { <li>{wording(game.ledger, id).label}</li> }
          </ul>
        </section>
      }
    </div>
  </main>
}
