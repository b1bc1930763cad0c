import ./story
import ./views/controls { Controls }
import ./views/conversation { Conversation }
import ./views/stage { Stage }

view Page() {
  <div class="page light">
    <header><h1>"Manners at the River"</h1></header>
    <main>
      <div class="riverside">
        <Stage game={story.game} fresh_from={story.fresh_from}/>
        <Controls game={story.game}/>
      </div>
      <aside><Conversation ledger={story.game.ledger} fresh_from={story.fresh_from}/></aside>
    </main>
  </div>
}
