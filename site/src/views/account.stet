// The sheets that say how things were left, at a new evening or at the end.
import ../rules/game { Game }
import ../rules/ledger { Id }
import ../words/transcript { memory, tally }

pub view Account(title: Str, children: view(), ...section) {
  <section class="sheet" ...><h3>{title}</h3>children()</section>
}

pub view Memories(game: Game, unanswered: [Id]) {
  <Account class="remembered" title="The kappa remembers">
    <q>{tally(unanswered.size)}</q>
    <ul>
      for id in unanswered { <li>{memory(game, id)}</li> }
    </ul>
  </Account>
}
