const wary = Temper { liking: 5, water: 9 }

test "an interruption buries an older debt, which comes up again afterward" {
  var ledger = Ledger()
  ledger.offer(:question)
  ledger.offer(:compliment)
  expect ledger.reply(wary) == :compliment
  ledger.offer(:bow, visitor: :ferryman)
  expect ledger.pile(:kappa) == [0, 3]
  expect ledger.reply(wary) == :bow
  expect ledger.reply(wary) == :question
  expect ledger.reply(wary) is none
}

test "a courtesy is recalled at every meeting until it's answered" {
  var ledger = Ledger()
  ledger.gesture(:pebble)
  ledger.offer(:bow)
  ledger.gesture(:pebble)
  ledger.meet_again()
  expect ledger.events.last() == :met_again([0, 2])
  expect ledger.answer(:blunt) == :pebble
  ledger.meet_again()
  expect ledger.events.last() == :met_again([0])
}

type Step = offer(Offer) | gesture(Gesture) | reply | answer | meet_again

test "the ledger agrees with two plain stacks" (steps: List<Step>) {
  var ledger = Ledger(), offers = List<Offer>(), gestures = List<Gesture>()
  for step in steps {
    match step {
      :offer(offer) => {
        ledger.offer(offer)
        offers.push(offer)
      }
      :gesture(gesture) => {
        ledger.gesture(gesture)
        gestures.push(gesture)
      }
      :reply => expect ledger.reply(wary) == offers.pop()
      :answer => expect ledger.answer(:gracious) == gestures.pop()
      :meet_again => {
        ledger.meet_again()
        expect ledger.events.last() is some(:met_again(recalled))
          and recalled.map(id => ledger.gesture_at(id)) == gestures
      }
    }
  }

  expect ledger.pile(:kappa).map(id => ledger.offer_at(id)) == offers
}
