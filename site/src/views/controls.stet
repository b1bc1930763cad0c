// The moves that you can make.
import icons { Icon }
import ../rules/courtesy { Gift, Offer, Trouble }
import ../rules/forecast { if_answered_next }
import ../rules/game { Game, Move }
import ../rules/ledger { Manner }
import ../rules/temper { Temper }
import ../story
import ../words/gestures { script }
import ../words/offers { wording }
import ../words/troubles { tale }
import ./piles { kind_icon }

table offer_title(offer: Offer) -> Text {
  :bow              => "Bow"
  :compliment       => "Praise"
  :question         => "Question"
  :apology          => "Apology"
  :gift(:cucumber)  => "Cucumber"
  :gift(:sake)      => "Sake"
  :gift(:gourd)     => "Gourd"
  :request(trouble) => tale(trouble).title
}

fn signed(change: Int) -> Text {
  if change < 0 { "−{-change}" } else { "+{change}" }
}

fn changes(before: Temper, after: Temper, adds_debt: Bool = false) -> Text {
  var parts = List<Text>()
  if after.liking != before.liking { parts.push("{signed(after.liking - before.liking)} mood") }
  if after.water != before.water { parts.push("{signed(after.water - before.water)} water") }
  if adds_debt { parts.push("+1 owed") }
  if parts.is_empty() { "no change" } else { parts.join(", ") }
}

fn offer_effect(game: Game, offer: Offer) -> Text {
  step = if_answered_next(game, offer) else return ""
  if step.reply == :spills { return "spills the dish" }
  changes(game.temper, step.after, adds_debt: step.reply.adds is not none)
}

fn answer_effect(game: Game, manner: Manner) -> Text {
  var answered = copy game
  if answered.play(:answer(manner)) { changes(game.temper, answered.temper) } else { "" }
}

pub view Controls(game: Game) {
  <div class="controls" tabindex="-1">
    if game.is_dry() {
      <Mercy/>
    } else {
      <div class="debts"><Answers game={game}/><Listen game={game}/></div>
      <Courtesies game={game}/>
      <Requests game={game}/>
    }
  </div>
}

// A move can put a different choice under the pointer, so the second click of a double click is
// ignored, unless `repeats` says that it could only mean the same again.
view MoveButton(move: Move, repeats: Bool = false, children: view(), ...button) {
  <button
    ...
    disabled={not story.game.allows(move)}
    on.click={if repeats or event.click_count < 2 { story.play(move) }}
    on.pointerenter={story.consider(move)}
    on.pointerleave={story.consider(none)}
    on.focus={story.consider(move)}
    on.blur={story.consider(none)}
  >
    children()
  </button>
}

view Answers(game: Game) {
  <section class="answers">
    if game.ledger.top(:you) is some(id) {
      words = script(game.ledger.gesture_at(id))
      <h2>"Answer " <q>{words.speech}</q></h2>
      <div class="cards">
        for manner in Manner.all {
          <MoveButton class="move" move={:answer(manner)} aria-label={words.answer(manner).you}>
            <q>{words.answer(manner).you}</q>
            <small>{answer_effect(game, manner)}</small>
          </MoveButton>
        }
      </div>
    } else {
      <h2>"Answer"</h2>
      <p class="nothing">"You have answered everything."</p>
    }
  </section>
}

view Listen(game: Game) {
  <section>
    <h2>"Hear its reply"</h2>
    <MoveButton class="move listen" move={:listen} repeats aria-label="Listen">
      <b><Icon name={icons.ear}/>"Listen"</b>
      <small>
        if game.ledger.top(:kappa) is some(id) {
          "Next: {wording(game.ledger, id).label}"
        } else {
          "It has nothing to answer"
        }
      </small>
    </MoveButton>
  </section>
}

fn gifts_brought(game: Game) -> List<Gift> {
  Gift.all.filter(gift => game.evenings().any(evening => evening.gift == gift))
}

view Courtesies(game: Game) {
  <section class="courtesies">
    <h2>
      "Pay a courtesy "
      <i>
        "These effects hold if it’s answered next"
        if game.is_replying { ", and include the cost of cutting in." } else { "." }
      </i>
    </h2>
    <div class="cards">
      for offer in [Offer.bow, :compliment, :question, :apology] key offer_title(offer) {
        <OfferButton offer={offer} note={offer_effect(game, offer)}/>
      }
      // A gift that's gone keeps its place, so that the others don't slide under the pointer.
      for gift in gifts_brought(game) {
        count = game.basket.count(other => other == gift)
        note = if count == 0 { "none left" } else { offer_effect(game, :gift(gift)) }
        <OfferButton offer={:gift(gift)} count={count} note={note}/>
      }
    </div>
  </section>
}

fn standing(game: Game, trouble: Trouble) -> Text {
  if game.mended.has(trouble) { return "Mended" }
  dish = trouble.dish.map(dish => ", {dish.name} dish") else ""
  "{if game.has_asked(trouble) { "Asked. " } else { "" }}Needs {trouble.mood.name}{dish}"
}

view Requests(game: Game) {
  <section class="requests">
    <h2>"Ask for help with"</h2>
    <div class="cards">
      for trouble in game.troubles() {
        <div class="trouble" class.mended={game.mended.has(trouble)}>
          <OfferButton offer={:request(trouble)} note={standing(game, trouble)}/>
        </div>
      }
    </div>
  </section>
}

view OfferButton(offer: Offer, note: Str, count: Size = 1) {
  <MoveButton
    class="move offer kind-{offer.kind().name}"
    move={:offer(offer)}
    repeats={offer is not :gift(_)}
    aria-label={offer_title(offer)}
    aria-description={note}
  >
    <b>
      <Icon name={kind_icon(offer.kind())}/>{offer_title(offer)} if count > 1 { " ×{count}" }
    </b>
    <small>{note}</small>
  </MoveButton>
}

view Mercy() {
  <section class="mercy sheet">
    <h3>"The dish is dry"</h3>
    <p>"The river is an arm’s length away, and the kappa can’t lift an arm. It looks at you."</p>
    <div class="cards">
      <MoveButton class="move offer kind-greeting" move={:refill} aria-label="Refill the dish">
        <b><Icon name={icons.droplets}/>"Refill the dish"</b>
        <small>"It will be grateful, and grant the next request that it answers tonight."</small>
      </MoveButton>
      <MoveButton class="move offer kind-request" move={:bargain} aria-label="Bargain">
        <b><Icon name={icons.scroll}/>"Bargain"</b>
        <small>
          "It must grant every request that it answers tonight, and will never forgive you."
        </small>
      </MoveButton>
    </div>
  </section>
}
