// The courtesies that can pass between the bank and the river.
import ./temper { Dish, Mood }

pub type Kind = greeting | compliment | question | apology | gift | request
pub type Gift = cucumber | sake | gourd

// The village's troubles, each with the mood and the dish in which the kappa will help.
pub table Trouble | mood: Mood | dish: Dish? {
  sluice          | :warm      | :full
  arm             | :warm      | :low
  catfish         | :cross     | :half
  ford            | :grateful  | none
}

// A courtesy that's paid to the kappa.
pub type Offer = bow | compliment | question | apology | gift(Gift) | request(Trouble)

pub fn Offer.kind(self) -> Kind {
  match self {
    :bow => :greeting
    :compliment => :compliment
    :question => :question
    :apology => :apology
    :gift(_) => :gift
    :request(_) => :request
  }
}

// Someone who passes by, and interrupts with a courtesy of their own.
pub table Visitor | offer: Offer {
  ferryman        | :bow
  child           | :gift(:cucumber)
  monk            | :question
}

// A courtesy that the kappa pays to you. It keeps the spare ones for outdoing yours.
pub table Gesture | kind: Kind  | is_spare: Bool {
  good_evening    | :greeting   | false
  wave            | :greeting   | false
  handshake       | :greeting   | false
  moon_greeting   | :greeting   | false
  your_family     | :question   | false
  wrestling       | :question   | false
  coming_back     | :question   | false
  being_dry       | :question   | true
  roofs           | :question   | true
  pickles         | :question   | true
  your_hat        | :compliment | true
  your_ankles     | :compliment | true
  your_voice      | :compliment | true
  sandal          | :apology    | false
  dripping        | :apology    | true
  its_tone        | :apology    | true
  apologizing     | :apology    | true
  sweetfish       | :gift       | true
  pebble          | :gift       | true
  snail           | :gift       | true
  pearl           | :gift       | false
}
