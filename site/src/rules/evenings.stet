// What each of the four evenings brings.
import ./courtesy { Gesture, Gift, Trouble, Visitor }

// Each thing that you say burns one mark of the evening's incense.
pub table Evening | trouble: Trouble | gift: Gift | greeting: Gesture | incense: Size
    | next: Evening? {
  first  | :sluice  | :cucumber | :good_evening  | 7  | :second
  second | :arm     | :sake     | :wave          | 8  | :third
  third  | :catfish | :gourd    | :handshake     | 9  | :fourth
  fourth | :ford    | :cucumber | :moon_greeting | 10 | none
}

pub type Interruption = visitor(Visitor) | kappa(Gesture)

// Who breaks in as soon as that many marks of incense have burned.
pub table interruption(evening: Evening, burned: Int) -> Interruption? {
  :first  | 3 => :kappa(:your_family)
  :second | 3 => :visitor(:ferryman)
  :second | 5 => :kappa(:sandal)
  :third  | 2 => :kappa(:wrestling)
  :third  | 3 => :visitor(:child)
  :fourth | 4 => :visitor(:monk)
  :fourth | 7 => :kappa(:coming_back)
  _       | _ => none
}
