// Tells the ledger's events as a conversation.
import ../rules/evenings { Evening }
import ../rules/game { Game }
import ../rules/ledger { Id, Incident, Ledger, Manner }
import ../rules/occasion { Occasion }
import ../rules/replies { Reply }
import ./gestures { script }
import ./prologues { prologue }
import ./offers { wording }
import ./retorts { reply_deed, reply_speech }
import ./troubles { tale }

pub type Voice = you | kappa | visitor | narrator | memory | heading

// `settles` is the label of the courtesy that this line answers.
pub data Line { voice: Voice, deed: Text = "", speech: Text = "", settles: Text? = none }

pub fn heading(occasion: Occasion) -> Text {
  match occasion {
    :story(evening) => "The {evening.name} evening"
    :spring(night) => "Night {night.number()}: {prologue(night).title}"
  }
}

// The evening on which event `id` happened.
pub fn evening_of(ledger: Ledger, id: Id) -> Evening {
  Evening.all[ledger.events[..id + 1].count(event => event is :met_again(_))]
}

// How the kappa recalls a courtesy that you left unanswered.
pub fn memory(game: Game, id: Id) -> Text {
  deed = script(game.ledger.gesture_at(id)).memory
  match game.occasion {
    :story(_) => "On the {evening_of(game.ledger, id).name} evening, I {deed}."
    :spring(_) => "Tonight, I {deed}."
  }
}

pub fn opening(occasion: Occasion) -> List<Line> {
  news = match occasion {
    :story(evening) => tale(evening.trouble).news
    :spring(night) => prologue(night).news
  }

  [Line { voice: :heading, deed: heading(occasion) }, narration(news)]
}

pub fn lines(game: Game, at: Id) -> List<Line> {
  ledger = game.ledger
  match ledger.events[at] {
    :offered(_, visitor) => {
      words = wording(ledger, at)
      [
        Line {
          voice: if visitor is none { :you } else { :visitor },
          deed: words.deed,
          speech: words.speech,
        },
      ]
    }
    :replied(id, _, reply) => reply_lines(game, id, reply)
    :gestured(gesture) => [Line { voice: :kappa, speech: script(gesture).speech }]
    :answered(id, manner) => answer_lines(ledger, id, manner)
    :met_again(recalled) => opening(:story(evening_of(ledger, at))) + recall_lines(game, recalled)
    :happened(incident) => incident_lines(incident)
  }
}

fn narration(deed: Str) -> Line { Line { voice: :narrator, deed } }

fn reply_lines(game: Game, id: Id, reply: Reply) -> List<Line> {
  offer = game.ledger.offer_at(id)
  words = wording(game.ledger, id)
  speech = reply_speech(reply, offer, words.retort_on(game.occasion))
  line = Line { voice: :kappa, deed: reply_deed(reply), speech, settles: words.label }
  if offer is :request(trouble) and reply.is_help() {
    return [line, narration(tale(trouble).outcome)]
  }

  [line]
}

fn answer_lines(ledger: Ledger, id: Id, manner: Manner) -> List<Line> {
  words = script(ledger.gesture_at(id))
  [
    Line { voice: :you, speech: words.answer(manner).you, settles: words.label },
    Line { voice: :kappa, speech: words.answer(manner).kappa },
  ]
}

pub fn tally(unanswered: Size) -> Text {
  if unanswered == 0 { return "You left nothing unanswered. I checked twice." }
  "You left {unanswered.with_noun("courtesy", "courtesies")} unanswered."
}

fn recall_lines(game: Game, recalled: [Id]) -> List<Line> {
  memories = recalled.map(id => Line { voice: :memory, speech: memory(game, id) })
  [Line { voice: :kappa, speech: tally(recalled.size) }] + memories
}

table incident_lines(incident: Incident) -> List<Line> {
  :cut_in    => [Line { voice: :kappa, deed: "You cut in, and it stiffens.", speech: "I had not finished." }]
  :dived     => [narration("Owing nothing, it ducks under the river and comes up with a full dish.")]
  :refilled  => [
    Line { voice: :you, deed: "You fill your hat from the river, and pour it into the dish." },
    Line { voice: :kappa, speech: "You could have named any price, and you fetched water." },
  ]
  :bargained => [
    Line { voice: :you, speech: "You may have your water when I have your oath." },
    Line {
      voice: :kappa,
      deed: "It signs with a wet handprint.",
      speech: "Whatever you ask tonight. And I shall remember this.",
    },
  ]
  :went_home => [narration("You take up your lantern and walk home.")]
}
