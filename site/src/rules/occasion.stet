// An evening of the story or a spring night, which are played by the same rules.
import ./courtesy { Gift, Trouble }
import ./evenings { Evening, Interruption, interruption }
import ./nights { Night, night_interruption, night_troubles }

pub type Occasion = story(Evening) | spring(Night)

pub fn Occasion.night(self) -> Night? {
  if self is :spring(night) { night } else { none }
}

// The evening that going home leads to, or none if it ends the game.
pub fn Occasion.next(self) -> Evening? {
  if self is :story(evening) { evening.next } else { none }
}

pub fn Occasion.incense(self) -> Size {
  match self {
    :story(evening) => evening.incense
    :spring(night) => night.incense
  }
}

pub fn Occasion.interruption(self, burned: Int) -> Interruption? {
  match self {
    :story(evening) => interruption(evening, burned)
    :spring(night) => night_interruption(night, burned)
  }
}

fn evenings_until(last: Evening) -> List<Evening> { Evening.all[..Int(last) + 1] }

// The troubles that have come to light, whether or not they've been mended.
pub fn Occasion.troubles(self) -> List<Trouble> {
  match self {
    :story(last) => evenings_until(last).map(evening => evening.trouble)
    :spring(night) => night_troubles(night)
  }
}

// Whether `gift` has been put in the basket, even if it's been given since.
pub fn Occasion.has_brought(self, gift: Gift) -> Bool {
  match self {
    :story(last) => evenings_until(last).any(evening => evening.gift == gift)
    :spring(night) => night.gift == gift
  }
}
