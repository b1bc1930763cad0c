// What's said in paying the kappa a courtesy.
import ../rules/courtesy { Gift, Offer, Visitor }
import ../rules/ledger { Id, Ledger }
import ../rules/occasion { Occasion }
import ./troubles { tale }

// `label` names the courtesy in a pile. `retort` is the kappa's answer, if it cares to give one.
pub data Wording {
  label: Text,
  deed: Text = "",
  speech: Text = "",
  retort: Text = "",
  spring_retort: Text? = none,
}

pub fn Wording.retort_on(self, occasion: Occasion) -> Text {
  if occasion is :spring(_) and @spring_retort is some(retort) { retort } else { @retort }
}

// What a courtesy's button is called.
pub table offer_title(offer: Offer) -> Text {
  :bow              => "Bow"
  :compliment       => "Praise"
  :question         => "Question"
  :apology          => "Apology"
  :gift(:cucumber)  => "Cucumber"
  :gift(:sake)      => "Sake"
  :gift(:gourd)     => "Gourd"
  :request(trouble) => tale(trouble).title
}

const bows: List<Wording> = [
  Wording { label: "Your bow", deed: "You bow." },
  Wording { label: "Your bow", deed: "You bow, and hold it a moment." },
  Wording { label: "Your bow", deed: "You bow until your hat touches the grass." },
]

const compliments: List<Wording> = [
  Wording {
    label: "Praise for its shell",
    speech: "What a splendid shell.",
    retort: "I polish it with an eel.",
  },
  Wording {
    label: "Praise for its river",
    speech: "You keep a very tidy river.",
    retort: "I change the water daily.",
  },
  Wording {
    label: "Praise for its beak",
    speech: "That is a scholar’s beak.",
    retort: "It was my mother’s.",
  },
  Wording {
    label: "Praise for its scent",
    speech: "You smell of only the best fish.",
    retort: "One does make an effort.",
  },
]

const questions: List<Wording> = [
  Wording {
    label: "Asking its name",
    speech: "May I ask your name?",
    retort: "Kawatarō the Ninth. The other eight are also Kawatarō the Ninth. Nobody liked to go first.",
  },
  Wording {
    label: "Asking of its dish",
    speech: "What if your dish ran dry?",
    retort: "I should be helpless. But I always guard the last drops, unless I am enjoying the company.",
  },
  Wording {
    label: "Asking its age",
    speech: "How long have you lived here?",
    retort: "Three hundred years. I only came to return a call.",
  },
  Wording {
    label: "Asking of its fears",
    speech: "Is there anything you fear?",
    retort: "Gourds. You push one under and it comes straight back up. No manners at all.",
  },
  Wording {
    label: "Asking of its friends",
    speech: "Is it lonely in the river?",
    retort: "There is a heron. We have been saying goodbye since spring.",
    spring_retort: "There is a heron. We have been saying hello since the thaw.",
  },
]

const apologies: List<Wording> = [
  Wording { label: "Your apology", speech: "Forgive me. I have been a poor guest." },
  Wording { label: "Your apology", speech: "I am sorry for taking up your evening." },
  Wording { label: "Your apology", speech: "Please pardon my village, in general." },
]

table gift_wording(gift: Gift) -> Wording {
  :cucumber => Wording { label: "Your cucumber", deed: "You hold out a cucumber in both hands." }
  :sake     => Wording { label: "Your sake", deed: "You set down a flask of sake." }
  :gourd    => Wording { label: "Your gourd", deed: "You present a gourd, with an innocent face." }
}

table visitor_wording(visitor: Visitor) -> Wording {
  :ferryman => Wording { label: "The ferryman’s bow", deed: "The ferryman poles by, and bows to the kappa." }
  :child    => Wording { label: "The child’s cucumber", deed: "A child drifts by, and lobs a cucumber.", speech: "For the kappa!" }
  :monk     => Wording { label: "The monk’s riddle", deed: "A monk floats by.", speech: "Kappa, is this the same river as yesterday?", retort: "No, your reverence, but it has been left the same instructions." }
}

// The words of courtesy `id`. Yours vary with how many like it you had already paid.
pub fn wording(ledger: Ledger, id: Id) -> Wording {
  if ledger.events[id] is :offered(_, some(visitor)) { return visitor_wording(visitor) }
  earlier = ledger.events[..id].count(event => event == ledger.events[id])
  match ledger.offer_at(id) {
    :bow => bows[earlier % bows.size]
    :compliment => compliments[earlier % compliments.size]
    :question => questions[earlier % questions.size]
    :apology => apologies[earlier % apologies.size]
    :gift(gift) => gift_wording(gift)
    :request(trouble) => Wording { label: tale(trouble).title, speech: tale(trouble).request }
  }
}
