import widgets/dialog
import widgets/toasts
import ./save_slot
import ./story
import ./views/chart { Chart, ChartStrip, Reading }
import ./views/controls { Controls }
import ./views/conversation { Conversation }
import ./views/evening { Arrival, EveningBar }
import ./views/finale { Finale }
import ./views/grandmother { Grandmother }
import ./views/homecoming { Homecoming }
import ./views/stage { Stage }
import ./views/toolbar { Toolbar }
import ./words/prologues { prologue }

// No button can change the save without the other steps that `story.make` takes.
claim never uses save_slot.change except [story.make, save_slot.keep_awards]

view Page() {
  <div class="page light">
    <header><h1>"Manners at the River"</h1><Toolbar/></header>
    if story.game.ending() is some(ending) {
      <Finale game={story.game} ending={ending}/>
    } else if story.game.is_over and story.place.night is some(night) {
      <Homecoming
        game={story.game}
        night={night}
        has_asked_grandmother={story.has_asked_grandmother}
        on.restart={story.make(:retry_night(story.place, night))}
      />
    } else {
      <Meeting key={story.place.night?.number() else 0}/>
    }
    <dialog.ConfirmDialog/>
    <toasts.ToastList/>
  </div>
}

view Meeting() {
  live reading = Reading(story.game, story.considering)

  <main>
    <div class="riverside">
      if story.place.night is some(night) {
        <p class="prologue" aria-hidden="true">
          <b>"{prologue(night).title}. "</b><i>{prologue(night).news}</i>
        </p>
      }
      <Stage game={story.game} fresh_from={story.fresh_from}/>
      <ChartStrip game={story.game} reading={@reading}/>
      <EveningBar game={story.game}/>
      <Grandmother game={story.game}/>
      <Controls game={story.game}/>
    </div>
    <aside>
      <Conversation game={story.game} fresh_from={story.fresh_from}/>
      <Chart game={story.game} reading={@reading}/>
    </aside>
  </main>
  for at, event in story.game.ledger.events key at {
    if at >= story.fresh_from
        and event is :met_again(recalled)
        and story.game.occasion is :story(evening) {
      <Arrival game={story.game} evening={evening} recalled={recalled}/>
    }
  }
}
