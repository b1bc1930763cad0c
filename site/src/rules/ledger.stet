// The record of everything that has happened at the river, which keeps the rules of manners.
//
// Nothing is stored but the events. A courtesy's id is the position of the event that opened it,
// and each pile is read off the record, so the piles, the transcript and the kappa's memory agree.
import ./courtesy { Gesture, Offer, Trouble, Visitor }
import ./replies { Reply, reply_to }
import ./temper { Temper }

pub type Id = Size
pub type Party = you | kappa
pub type Manner = gracious | blunt

// Something that neither opens a debt nor settles one.
pub type Incident = cut_in | dived | refilled | bargained | went_home

pub type Event =
  | offered(offer: Offer, visitor: Visitor?)
  | replied(id: Id, temper: Temper, reply: Reply)
  | gestured(gesture: Gesture)
  | answered(id: Id, manner: Manner)
  | met_again(recalled: List<Id>)
  | happened(incident: Incident)

fn Event.debtor(self) -> Party? {
  match self {
    :offered(_, _) => :kappa
    :gestured(_) => :you
    else => none
  }
}

pub fn Event.settles(self, id: Int) -> Bool {
  match self {
    :replied(settled, _, _) | :answered(settled, _) => settled == id
    else => false
  }
}

// Whether `party` owed for courtesy `id` once the first `time` events had happened.
pub fn was_owed(events: [Event], party: Party, id: Int, time: Int) -> Bool {
  0 <= id < time <= events.size
    and events[id].debtor() == party
    and every at in 0..time { not events[at].settles(id) }
}

pub type Ledger { pub readonly events: List<Event> }
  // Each courtesy is settled at most once.
  claim every later in 0..@events.size {
    every earlier in 0..later {
      every id: Id {
        not (@events[earlier].settles(id) and @events[later].settles(id))
      }
    }
  }
  // The kappa only ever answers the most recent courtesy that it owes for.
  claim every time, event in @events {
    if event is :replied(id, _, _) {
      was_owed(@events, :kappa, id, time)
        and every newer in id + 1..time { not was_owed(@events, :kappa, newer, time) }
    }
  }
  // You too only ever answer the most recent courtesy that you owe for.
  claim every time, event in @events {
    if event is :answered(id, _) {
      was_owed(@events, :you, id, time)
        and every newer in id + 1..time { not was_owed(@events, :you, newer, time) }
    }
  }
  // Its reply is the one that its mood and water call for.
  claim every event in @events {
    if event is :replied(id, temper, reply) {
      @events.get(id) is some(:offered(offer, _)) and reply == reply_to(offer, temper)
    }
  }
  // At each meeting it recalls all that you've left unanswered, and nothing else.
  claim every time, event in @events {
    if event is :met_again(recalled) {
      every id: Id { recalled.has(id) == was_owed(@events, :you, id, time) }
    }
  }
  // It recalls them from the oldest to the newest, so none is held against you twice in one
  // meeting.
  claim every event in @events {
    if event is :met_again(recalled) {
      every at in 1..recalled.size { recalled[at - 1] < recalled[at] }
    }
  }

pub fn Ledger.new() -> Ledger { Ledger { events: [] } }

pub fn Ledger.owes(self, party: Party, id: Int) -> Bool {
  was_owed(@events, party, id, @events.size)
}

// The courtesies that `party` has yet to answer, from the oldest to the newest.
pub fn Ledger.pile(self, party: Party) -> List<Id> {
  claim every id: Id { result.has(id) == @owes(party, id) }
  claim every upper in 0..result.size {
    every lower in 0..upper { result[lower] < result[upper] }
  }

  var pile = List<Id>()
  for id in 0..@events.size {
    invariant every other: Id { pile.has(other) == (other < id and @owes(party, other)) }

    if @owes(party, id) { pile.push(id) }
  }

  pile
}

pub fn Ledger.top(self, party: Party) -> Id? {
  claim if result is some(top) { @owes(party, top) }
  claim every id: Id {
    if @owes(party, id) { result is some(top) and id <= top }
  }

  for id in reverse 0..@events.size {
    if @owes(party, id) { return id }
  }

  none
}

// Whether the kappa has ever said yes to a request about `trouble`.
pub spec fn was_granted(events: [Event], trouble: Trouble) -> Bool {
  any event in events {
    event is :replied(id, _, reply)
      and reply.is_help()
      and events.get(id) is some(:offered(offer, _))
      and offer == :request(trouble)
  }
}

// The trouble that courtesy `id` asks about, if it's a request that the kappa has yet to answer.
pub spec fn Ledger.open_request(self, id: Int) -> Trouble? {
  if @owes(:kappa, id) and @events[id] is :offered(:request(trouble), _) { trouble } else { none }
}

pub fn Ledger.offer_at(self, id: Id) -> Offer {
  :offered(offer, _) = @events[id] else panic("this isn't a courtesy to the kappa")
  offer
}

pub fn Ledger.gesture_at(self, id: Id) -> Gesture {
  :gestured(gesture) = @events[id] else panic("this isn't a courtesy to you")
  gesture
}

pub fn Ledger.offer(edit self, offer: Offer, visitor: Visitor? = none) {
  @events.push(:offered(offer, visitor))
}

pub fn Ledger.gesture(edit self, gesture: Gesture) { @events.push(:gestured(gesture)) }
pub fn Ledger.note(edit self, incident: Incident) { @events.push(:happened(incident)) }

// The kappa settles the top of its pile. Returns that courtesy, or none if it owes nothing.
pub fn Ledger.reply(edit self, temper: Temper) -> Offer? {
  id = try @top(:kappa)
  offer = @offer_at(id)
  @events.push(:replied(id, temper, reply_to(offer, temper)))
  offer
}

// You settle the top of your pile. Returns that courtesy, or none if you owe nothing.
pub fn Ledger.answer(edit self, manner: Manner) -> Gesture? {
  id = try @top(:you)
  @events.push(:answered(id, manner))
  @gesture_at(id)
}

pub fn Ledger.meet_again(edit self) { @events.push(:met_again(@pile(:you))) }
