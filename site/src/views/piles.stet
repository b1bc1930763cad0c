// The two piles of unanswered courtesies, drawn as cairns with the newest stone on top.
import icons { Icon }
import ../rules/courtesy { Kind }
import ../rules/evenings { Evening }
import ../rules/ledger { Id, Ledger, Party }
import ../words/gestures { script }
import ../words/offers { wording }
import ../words/transcript { evening_of }

pub table kind_icon(kind: Kind) -> icons.Drawing {
  :greeting   => icons.hand
  :compliment => icons.flower
  :question   => icons.message_circle
  :apology    => icons.feather
  :gift       => icons.gift
  :request    => icons.scroll
}

fn describe(ledger: Ledger, debtor: Party, id: Id) -> (Kind, Text) {
  match debtor {
    :kappa => (ledger.offer_at(id).kind(), wording(ledger, id).label)
    :you => (ledger.gesture_at(id).kind, script(ledger.gesture_at(id)).label)
  }
}

data Stone { key id: Id, kind: Kind, label: Text, evening: Evening }

fn stones(ledger: Ledger, debtor: Party) -> List<Stone> {
  ledger.pile(debtor).reversed().map(id => {
    (kind, label) = describe(ledger, debtor, id)
    Stone { id, kind, label, evening: evening_of(ledger, id) }
  })
}

pub view Pile(ledger: Ledger, debtor: Party) {
  live tonight = evening_of(ledger, ledger.events.size - 1)
  live pile = stones(ledger, debtor)
  live title = if debtor == :you { "You owe" } else { "The kappa owes" }

  <section class="pile pile-{debtor.name}" aria-label={@title}>
    <ol>
      for stone in @pile {
        <li class="stone kind-{stone.kind.name}" class.mossy={stone.evening != @tonight}>
          <Icon name={kind_icon(stone.kind)}/>
          {stone.label}
        </li>
      }
    </ol>
    <h2>
      if @pile.is_empty() { "{@title} nothing" } else { "{@title} {@pile.size}" }
    </h2>
  </section>
}
