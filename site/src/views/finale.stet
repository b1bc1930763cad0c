// The last screen: the ending that you earned, and how things were left.
import widgets/dialog
import ../art/prints { Print }
import ../rules/courtesy { Trouble }
import ../rules/ending { Ending }
import ../rules/game { Game }
import ../story
import ../words/epilogues { bond, epilogue }
import ../words/offers { wording }
import ../words/troubles { tale }
import ./account { Account, Memories }
import ./headline { Headline }
import ./take_back { TakeBack }

action play_again() {
  skip if running

  seen = copy story.place
  is_agreed = await dialog.confirm(
    "Start a new story?",
    detail: "These four evenings will be gone, and can’t be taken back. You keep the endings that you’ve seen.",
    accept: "Start over",
    decline: "Keep this story",
    is_destructive: true,
  )
  if is_agreed { story.make(:retry_story(seen, :story)) }
}

pub view Finale(game: Game, ending: Ending) {
  live kappa_owes = game.ledger.pile(:kappa)

  <main class="finale">
    <Print ending={ending} mended={game.mended} description={epilogue(ending).picture}/>
    <Headline id="finale" overline={bond(ending)} title={epilogue(ending).title}/>
    <p class="story">{epilogue(ending).story}</p>
    <div class="row">
      <TakeBack/>
      <button class="primary" on.click={if event.click_count < 2 { play_again() }}>
        "Play again"
      </button>
    </div>
    <div class="accounts">
      <Account class="village" title="The village">
        <ul>
          for trouble in Trouble.all {
            <li>
              "{tale(trouble).title}: "
              if game.mended.has(trouble) { <b>"mended"</b> } else { "not mended" }
            </li>
          }
        </ul>
      </Account>
      <Memories game={game} unanswered={game.ledger.pile(:you)}/>
      if not @kappa_owes.is_empty() {
        <Account class="unreturned" title="It has yet to answer">
          <ul>
            for id in @kappa_owes.reversed() { <li>{wording(game.ledger, id).label}</li> }
          </ul>
        </Account>
      }
    </div>
  </main>
}
