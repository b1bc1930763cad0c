// The passing of an evening: its incense, going home, and the next meeting.
import icons { Icon }
import widgets/dialog
import ../rules/evenings { Evening, Interruption }
import ../rules/game { Game }
import ../rules/ledger { Id }
import ../rules/nights { Night }
import ../rules/occasion { Occasion }
import ../story
import ../words/outcomes { leaving_question, leaving_warning }
import ../words/transcript { heading }
import ../words/troubles { tale }
import ./account { Memories }
import ./take_back { TakeBack }

table omen(coming: Interruption) -> Str {
  :visitor(:ferryman) => "the ferryman will bow to it"
  :visitor(:child)    => "a child will give it a cucumber"
  :visitor(:monk)     => "a monk will ask it a question"
  :kappa(_)           => "the kappa will interrupt"
}

fn outlook(game: Game) -> Text {
  for ahead in 1..=game.incense_left() {
    if game.occasion.interruption(game.burned + ahead) is some(coming) {
      return "After {ahead} more, {omen(coming)}."
    }
  }

  "Listening burns no incense."
}

action go_home() {
  skip if running

  seen = copy story.place
  if leaving_warning(story.game) is some(warning) {
    question = leaving_question(story.game.occasion)
    is_agreed = await dialog.confirm(question, detail: warning, accept: "Leave", decline: "Stay")
    if not is_agreed { return }
  }

  story.make(:play(seen, :go_home))
}

fn progress(occasion: Occasion) -> Text {
  match occasion {
    :story(evening) => "Evening {Int(evening) + 1} of 4"
    :spring(night) => "Night {night.number()} of {Night.all.size} · Par {night.par}"
  }
}

pub view EveningBar(game: Game) {
  <div class="evening-bar">
    <Incense length={game.occasion.incense()} left={game.incense_left()}/>
    <p>
      <b>"{progress(game.occasion)} · {game.incense_left().with_noun("thing")} left to say"</b>
      <span>{outlook(game)}</span>
    </p>
    // This takes over the focus from the one in a dialog or at the end, for the next press.
    <TakeBack goes_away={false} autofocus={story.has_stepped_back}/>
    <button
      class="leave"
      class.primary={game.incense_left() == 0 and not game.allows(:listen)}
      disabled={not game.allows(:go_home)}
      on.click={go_home()}
    >
      <Icon name={icons.moon}/>
      if game.occasion == :story(:fourth) { "Say farewell" } else { "Go home" }
    </button>
  </div>
}

view Incense(length: Size, left: Size) {
  <svg
    class="incense"
    preserveAspectRatio="xMinYMax"
    viewBox="0 0 {length * 13 + 22} 36"
    aria-hidden="true"
  >
    <path class="tray" d="M2 20h10v11h{length * 13 + 8}v3H2z"/>
    for mark in 0..length {
      if mark < left {
        <rect class="unburned" x={12 + mark * 13} y="22" width="12" height="5" rx="1"/>
      } else {
        <ellipse class="ash" cx={18 + mark * 13} cy="29.5" rx="4" ry="1.5"/>
      }
    }
    if left > 0 {
      <g transform="translate({11 + left * 13} 24.5)">
        <path class="smoke" d="M0-4q-6-5 0-10t0-10"/>
        <circle class="ember" r="3.2"/>
      </g>
    }
  </svg>
}

// Opens each evening after the first with the village's news and the kappa's memories.
pub view Arrival(game: Game, evening: Evening, recalled: [Id]) {
  var is_open = not story.has_stepped_back  // It would stop you from stepping back further.

  if @is_open {
    <dialog.Dialog aria-label={heading(game.occasion)} on.close={@is_open = false}>
      <div class="arrival stack">
        <h2>{heading(game.occasion)}</h2>
        <p>{tale(evening.trouble).news}</p>
        <p class="muted">"Added to your basket: {evening.gift.name}."</p>
        <Memories game={game} unanswered={recalled}/>
        <footer class="row">
          <button class="primary" on.click={@is_open = false}>"Kneel by the river"</button>
          <TakeBack/>
        </footer>
      </div>
    </dialog.Dialog>
  }
}
