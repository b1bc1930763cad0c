// Everything that has been said, with the newest at the bottom.
import ../rules/game { Game }
import ../rules/ledger { Id }
import ../rules/occasion { Occasion }
import ../words/transcript { Line, Voice, lines, opening }

table speaker(voice: Voice) -> Str? {
  :you   => "You"
  :kappa => "Kappa"
  else   => none
}

pub view Conversation(game: Game, fresh_from: Id) {
  live outset = if game.occasion is :story(_) { Occasion.story(:first) } else { game.occasion }

  <div
    class="conversation sheet"
    role="log"
    aria-label="The conversation"
    tabindex="0"
    follow={game.ledger.events.size}
  >
    <Passage lines={opening(@outset)} is_fresh={false}/>
    for at in 0..game.ledger.events.size {
      <Passage lines={lines(game, at)} is_fresh={at >= fresh_from}/>
    }
  </div>
}

view Passage(lines: [Line], is_fresh: Bool) {
  for i, line in lines key i {
    <p class="voice-{line.voice.name}" class.fresh={is_fresh}>
      if speaker(line.voice) is some(name) { <b>"{name} "</b> }
      if not line.deed.is_empty() { <i>"{line.deed} "</i> }
      if not line.speech.is_empty() { <q>{line.speech}</q> }
      if line.settles is some(label) { <small>"Settled: {label}"</small> }
    </p>
  }
}
