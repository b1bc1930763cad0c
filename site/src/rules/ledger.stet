// The record of everything that has happened at the river, which keeps the rules of manners.
//
// Nothing is stored but the events. A courtesy's id is the position of the event that opened it,
// and each pile is read off the record, so the piles, the transcript and the kappa's memory agree.
import ./courtesy { Gesture, Offer, Trouble, Visitor }
import ./replies { Reply, reply_to }
import ./temper { Temper }

pub type Id = Size
pub type Party = you | kappa
pub type Manner = gracious | blunt

// Something that neither opens a debt nor settles one.
pub type Incident = cut_in | dived | refilled | bargained | went_home

pub type Event =
  | offered(offer: Offer, visitor: Visitor?)
  | replied(id: Id, temper: Temper, reply: Reply)
  | gestured(gesture: Gesture)
  | answered(id: Id, manner: Manner)
  | met_again(recalled: List<Id>)
  | happened(incident: Incident)

fn Event.debtor(self) -> Party? {
  match self {
    :offered(_, _) => :kappa
    :gestured(_) => :you
    else => none
  }
}

pub fn Event.settles(self, id: Int) -> Bool {
  match self {
    :replied(settled, _, _) | :answered(settled, _) => settled == id
    else => false
  }
}

// Whether `party` owed for courtesy `id` once the first `time` events had happened.
pub fn was_owed(events: [Event], party: Party, id: Int, time: Int) -> Bool {
  0 <= id < time <= events.size
    and events[id].debtor() == party
    and every at in 0..time { not events[at].settles(id) }
}

pub type Ledger { pub readonly events: List<Event> }
  // Each courtesy is settled at most once.
  claim every later in 0..@events.size {
    every earlier in 0..later {
      every id: Id {
        not (@events[earlier].settles(id) and @events[later].settles(id))
      }
    }
  }
  // Nobody answers the same courtesy twice, whatever `settles` counts as settling it.
  claim every later in 0..@events.size {
    every earlier in 0..later {
      if @events[earlier] is :replied(first, _, _) | :answered(first, _)
          and @events[later] is :replied(second, _, _) | :answered(second, _) {
        first != second
      }
    }
  }
  // The kappa only ever answers the most recent courtesy that it owes for.
  claim every time, event in @events {
    if event is :replied(id, _, _) {
      was_owed(@events, :kappa, id, time)
        and every newer in id + 1..time { not was_owed(@events, :kappa, newer, time) }
    }
  }
  // You too only ever answer the most recent courtesy that you owe for.
  claim every time, event in @events {
    if event is :answered(id, _) {
      was_owed(@events, :you, id, time)
        and every newer in id + 1..time { not was_owed(@events, :you, newer, time) }
    }
  }
  // Its reply is the one that its mood and water call for.
  claim every event in @events {
    if event is :replied(id, temper, reply) {
      @events.get(id) is some(:offered(offer, _)) and reply == reply_to(offer, temper)
    }
  }
  // At each meeting it recalls all that you've left unanswered, and nothing else.
  claim every time, event in @events {
    if event is :met_again(recalled) {
      every id: Id { recalled.has(id) == was_owed(@events, :you, id, time) }
    }
  }
  // It recalls them from the oldest to the newest, so none is held against you twice in one
  // meeting.
  claim every event in @events {
    if event is :met_again(recalled) {
      every at in 1..recalled.size { recalled[at - 1] < recalled[at] }
    }
  }
  // Only a reply grants a request.
  claim every method except [reply] {
    every trouble: Trouble {
      was_granted(@events, trouble) == was_granted(old @events, trouble)
    }
  }
  // Only an offer opens a request.
  claim every method except [offer] {
    every id: Id {
      @open_request(id) is none or @open_request(id) == (old self).open_request(id)
    }
  }
  // Only a note records a bargain.
  claim every method except [note] { was_bargained(@events) == was_bargained(old @events) }
  // Small talk neither earns a favor nor spends one.
  claim every method except [note, reply, meet_again] {
    favors_due(@events) == favors_due(old @events)
  }

pub fn Ledger.new() -> Ledger { Ledger { events: [] } }

pub fn Ledger.owes(self, party: Party, id: Int) -> Bool {
  was_owed(@events, party, id, @events.size)
}

// The other claims share `owes` with the code, so this says what it has to mean: every courtesy is
// owed for by whoever it was paid to, until they give any answer to it.
pub proof fn owes_until_answered(ledger: Ledger, id: Id) {
  claim ledger.owes(:you, id)
    == (ledger.events.get(id) is some(:gestured(_))
      and not any event in ledger.events { event is :answered(answered, _) and answered == id })
  claim ledger.owes(:kappa, id)
    == (ledger.events.get(id) is some(:offered(_, _))
      and not any event in ledger.events { event is :replied(answered, _, _) and answered == id })
}

// The courtesies that `party` has yet to answer, from the oldest to the newest.
pub fn Ledger.pile(self, party: Party) -> List<Id> {
  claim result == range_list(0, @events.size).filter(id => @owes(party, id))
  claim every id: Id { result.has(id) == @owes(party, id) }
  claim every upper in 0..result.size {
    every lower in 0..upper { result[lower] < result[upper] }
  }

  var pile = List<Id>()
  for id in 0..@events.size {
    if @owes(party, id) { pile.push(id) }
  }

  pile
}

pub fn Ledger.top(self, party: Party) -> Id? {
  claim if result is some(top) { @owes(party, top) }
  claim every id: Id {
    if @owes(party, id) { result is some(top) and id <= top }
  }

  for id in reverse 0..@events.size {
    if @owes(party, id) { return id }
  }

  none
}

// Whether the kappa has ever said yes to a request about `trouble`.
pub spec fn was_granted(events: [Event], trouble: Trouble) -> Bool {
  opaque

  any event in events {
    event is :replied(id, _, reply)
      and reply.is_help()
      and events.get(id) is some(:offered(offer, _))
      and offer == :request(trouble)
  }
}

pub spec fn was_bargained(events: [Event]) -> Bool {
  opaque

  any event in events { event is :happened(:bargained) }
}

pub spec type Favors = no_favor | one_favor | every_favor

// The favors that you have coming. A refill earns one and a bargain all, for that meeting alone.
pub spec fn favors_due(events: [Event]) -> Favors {
  opaque

  last = events.last() else return :no_favor
  due = favors_due(events[..events.size - 1])
  match last {
    :happened(:refilled) => :one_favor
    :happened(:bargained) => :every_favor
    :replied(_, _, reply) if reply.is_help() and due == :one_favor => :no_favor
    :met_again(_) => :no_favor
    else => due
  }
}

// The trouble that courtesy `id` asks about, if it's a request that the kappa has yet to answer.
pub spec fn Ledger.open_request(self, id: Int) -> Trouble? {
  if @owes(:kappa, id) and @events[id] is :offered(:request(trouble), _) { trouble } else { none }
}

pub fn Ledger.offer_at(self, id: Id) -> Offer {
  :offered(offer, _) = @events[id] else panic("this isn't a courtesy to the kappa")
  offer
}

pub fn Ledger.gesture_at(self, id: Id) -> Gesture {
  :gestured(gesture) = @events[id] else panic("this isn't a courtesy to you")
  gesture
}

pub fn Ledger.offer(edit self, offer: Offer, visitor: Visitor? = none) {
  claim @owes(:kappa, old @events.size)
  claim every id in 0..old @events.size { @open_request(id) == (old self).open_request(id) }

  @events.push(:offered(offer, visitor))
}

pub fn Ledger.gesture(edit self, gesture: Gesture) { @events.push(:gestured(gesture)) }

pub fn Ledger.note(edit self, incident: Incident) {
  claim incident is :refilled | :bargained or favors_due(@events) == favors_due(old @events)
  claim was_bargained(@events) == (was_bargained(old @events) or incident == :bargained)
  claim @top(:kappa) == old @top(:kappa)
  claim @pile(:you) == old @pile(:you)

  spec before = self
  @events.push(:happened(incident))
  proof keeps_pile(before, self, :you, before.events.size)
}

proof fn keeps_pile(before: Ledger, after: Ledger, party: Party, count: Size) {
  require every id in 0..count { before.owes(party, id) == after.owes(party, id) }

  claim range_list(0, count).filter(id => before.owes(party, id))
    == range_list(0, count).filter(id => after.owes(party, id))
}

// The kappa settles the top of its pile. Returns that courtesy, or none if it owes nothing.
pub fn Ledger.reply(edit self, temper: Temper) -> Offer? {
  claim every trouble: Trouble {
    grants = result == :request(trouble) and reply_to(:request(trouble), temper).is_help()
    was_granted(@events, trouble) == (was_granted(old @events, trouble) or grants)
  }

  id = try @top(:kappa)
  offer = @offer_at(id)
  @events.push(:replied(id, temper, reply_to(offer, temper)))
  offer
}

// You settle the top of your pile. Returns that courtesy, or none if you owe nothing.
pub fn Ledger.answer(edit self, manner: Manner) -> Gesture? {
  id = try @top(:you)
  @events.push(:answered(id, manner))
  @gesture_at(id)
}

pub fn Ledger.meet_again(edit self) { @events.push(:met_again(@pile(:you))) }
