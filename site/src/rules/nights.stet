// How each of the twelve spring nights opens. Each is named for its trick.
import json { Json }
import ./courtesy { Gesture, Gift, Offer, Trouble }
import ./evenings { Interruption }
import ./temper { Liking, Water }

// `par` is the fewest marks of incense that any win burns.
pub table Night | liking: Liking | water: Water | incense: Size | par: Size | gift: Gift? {
  warm_word     | 5              | 9            | 4             | 3         | none
  passing_bow   | 6              | 9            | 5             | 3         | :gourd
  spill         | 6              | 5            | 6             | 5         | :sake
  refusal       | 4              | 2            | 6             | 5         | none
  late_answer   | 4              | 6            | 6             | 5         | none
  late_apology  | 1              | 9            | 6             | 5         | :cucumber
  riddle        | 4              | 8            | 6             | 5         | none
  cutting_in    | 7              | 5            | 6             | 5         | none
  dive_between  | 6              | 5            | 7             | 6         | none
  afterglow     | 4              | 5            | 7             | 6         | :cucumber
  spare_favor   | 5              | 8            | 7             | 6         | :sake
  two_spills    | 7              | 2            | 7             | 7         | none
}

pub Night is Json

pub fn Night.number(self) -> Int { Int(self) + 1 }

pub table night_troubles(night: Night) -> List<Trouble> {
  :warm_word or :refusal or :late_apology => [:sluice]
  :passing_bow or :cutting_in             => [:catfish]
  :spill                                  => [:ford]
  :late_answer or :riddle                 => [:arm]
  :dive_between                           => [:sluice, :arm]
  :afterglow                              => [:sluice, :ford]
  :spare_favor                            => [:arm, :catfish]
  :two_spills                             => [:sluice, :catfish, :ford]
}

// What the kappa owes for as the night opens, from the bottom of its pile to the top.
pub table opening_offers(night: Night) -> List<Offer> {
  :spill       => [:request(:ford), :question]
  :refusal     => [:request(:sluice)]
  :cutting_in  => [:gift(:sake)]
  :spare_favor => [:request(:catfish)]
  :two_spills  => [:request(:ford), :request(:sluice)]
  else         => []
}

// What you owe for, in the same order.
pub table opening_gestures(night: Night) -> List<Gesture> {
  :refusal or :afterglow or :two_spills => [:wave]
  :late_answer or :spare_favor          => [:handshake]
  :late_apology                         => [:good_evening, :roofs]
  :cutting_in                           => [:wave, :your_hat]
  :dive_between                         => [:good_evening, :snail]
  else                                  => [:good_evening]
}

// Who breaks in as soon as that many marks of incense have burned.
pub table night_interruption(night: Night, burned: Int) -> Interruption? {
  :passing_bow  | 2 => :visitor(:ferryman)
  :refusal      | 4 => :kappa(:your_family)
  :late_apology | 3 => :kappa(:wrestling)
  :riddle       | 2 => :visitor(:monk)
  :dive_between | 3 => :visitor(:child)
  :afterglow    | 2 => :visitor(:ferryman)
  :two_spills   | 3 => :visitor(:ferryman)
  _             | _ => none
}
