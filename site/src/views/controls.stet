// The moves that you can make.
import icons { Icon }
import ../rules/courtesy { Gift, Kind, Offer, Trouble }
import ../rules/game { Game, Move }
import ../rules/ledger { Manner }
import ../story
import ../words/effects { answer_effect, bargain_effect, offer_effect, refill_effect }
import ../words/gestures { script }
import ../words/offers { offer_title, wording }
import ./piles { kind_icon }

pub view Controls(game: Game) {
  <div class="controls" tabindex="-1">
    if game.is_dry() {
      <Mercy game={game}/>
    } else {
      <div class="debts"><Answers game={game}/><Listen game={game}/></div>
      <Courtesies game={game}/>
      <Requests game={game}/>
    }
  </div>
}

// A move can put a different choice under the pointer, so the second click of a double click is
// ignored, unless it could only mean the same again.
fn is_repeatable(move: Move) -> Bool {
  move is :listen | :offer(:bow | :compliment | :question | :apology)
}

view MoveButton(move: Move, children: view(), ...button) {
  <button
    ...
    disabled={not story.game.allows(move)}
    on.click={
      if event.click_count < 2 or (is_repeatable(move) and story.place.moves.last() == move) {
        story.make(:play(story.place, move))
      }
    }
    on.pointerenter={story.consider(move)}
    on.pointerleave={story.consider(none)}
    on.focus={story.consider(move)}
    on.blur={story.consider(none)}
  >
    children()
  </button>
}

view Answers(game: Game) {
  <section class="answers">
    if game.ledger.top(:you) is some(id) {
      words = script(game.ledger.gesture_at(id))
      <h2>"Answer " <q>{words.speech}</q></h2>
      <div class="cards">
        for manner in Manner.all {
          <MoveButton class="move" move={:answer(manner)} aria-label={words.answer(manner).you}>
            <q>{words.answer(manner).you}</q>
            <small>{answer_effect(game, manner)}</small>
          </MoveButton>
        }
      </div>
    } else {
      <h2>"Answer"</h2>
      <p class="nothing">"You have answered everything."</p>
    }
  </section>
}

view Listen(game: Game) {
  <section>
    <h2>"Hear its reply"</h2>
    <MoveButton class="move listen" move={:listen} aria-label="Listen">
      <b><Icon name={icons.ear}/>"Listen"</b>
      <small>
        if game.ledger.top(:kappa) is some(id) {
          "Next: {wording(game.ledger, id).label}"
        } else {
          "It has nothing to answer"
        }
      </small>
    </MoveButton>
  </section>
}

fn gifts_brought(game: Game) -> List<Gift> {
  Gift.all.filter(gift => game.occasion.has_brought(gift))
}

view Courtesies(game: Game) {
  <section class="courtesies">
    <h2>
      "Pay a courtesy "
      <i>
        "These effects hold if it’s answered next"
        if game.is_replying { ", and include the cost of cutting in." } else { "." }
      </i>
    </h2>
    <div class="cards">
      for offer in [Offer.bow, :compliment, :question, :apology] key offer_title(offer) {
        <OfferButton offer={offer} note={offer_effect(game, offer)}/>
      }
      // A gift that's gone keeps its place, so that the others don't slide under the pointer.
      for gift in gifts_brought(game) {
        count = game.basket.count(other => other == gift)
        note = if count == 0 { "none left" } else { offer_effect(game, :gift(gift)) }
        <OfferButton offer={:gift(gift)} count={count} note={note}/>
      }
    </div>
  </section>
}

fn standing(game: Game, trouble: Trouble) -> Text {
  if game.mended.has(trouble) { return "Mended" }
  asked = if game.is_request_waiting(trouble) { "Asked. " } else { "" }
  if game.temper.mood() is :bitter | :grateful { return "{asked}Granted if heard next" }
  dish = trouble.dish.map(dish => ", {dish.name} dish") else " mood"
  "{asked}Needs {trouble.mood.name}{dish}"
}

view Requests(game: Game) {
  <section class="requests">
    <h2>"Ask for help with"</h2>
    <div class="cards">
      for trouble in game.troubles() {
        <div class="trouble" class.mended={game.mended.has(trouble)}>
          <OfferButton offer={:request(trouble)} note={standing(game, trouble)}/>
        </div>
      }
    </div>
  </section>
}

view OfferButton(offer: Offer, note: Str, count: Size = 1) {
  <Card
    move={:offer(offer)}
    kind={offer.kind()}
    icon={kind_icon(offer.kind())}
    title={if count > 1 { "{offer_title(offer)} ×{count}" } else { offer_title(offer) }}
    note={note}
  />
}

view Card(move: Move, kind: Kind, icon: icons.Drawing, title: Str, note: Str) {
  live clauses = note.split_text(", ").list().map(clause => Text(clause))

  <MoveButton class="move kind-{kind.name}" move={move} aria-label={title} aria-description={note}>
    <b><Icon name={icon}/>{title}</b>
    // The note wraps only at its commas, so that a number stays with its word.
    <small>
      for i, clause in @clauses key i {
        <span>{clause}</span>
        if i < @clauses.size - 1 { ", " }
      }
    </small>
  </MoveButton>
}

view Mercy(game: Game) {
  <section class="mercy sheet">
    <h3>"The dish is dry"</h3>
    <p>"The river is an arm’s length away, and the kappa can’t lift an arm. It looks at you."</p>
    <div class="cards">
      <Card
        move={:refill}
        kind={:greeting}
        icon={icons.droplets}
        title="Refill the dish"
        note={refill_effect(game)}
      />
      <Card
        move={:bargain}
        kind={:request}
        icon={icons.scroll}
        title="Bargain"
        note={bargain_effect(game)}
      />
    </div>
  </section>
}
