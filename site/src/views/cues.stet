// Turns the latest events into stage directions.
import ../art/pose { Pose }
import ../rules/courtesy { Visitor }
import ../rules/ledger { Event }
import ../rules/replies { Reply }

pub data Cues {
  you: Pose = :still,
  kappa: Pose = :still,
  splashes: Bool = false,
  dives: Bool = false,
  visitor: Visitor? = none,
}

table pose(reply: Reply) -> Pose {
  :bows or :obeys                             => :bow
  :bows_deeply or :bows_and_wonders           => :deep_bow
  :swigs or :toasts or :swoons                => :lean_back
  :feasts or :chats or :blushes or :agrees or :repays => :hop
  :shudders or :protests or :scoffs or :snaps => :shiver
  :spills or :stays_cold                      => :still
  else                                        => :nod
}

pub fn cues_for(events: [Event]) -> Cues {
  var cues = Cues {}
  for event in events {
    match event {
      :offered(_, some(visitor)) => cues.visitor = visitor
      :offered(:bow, none) => cues.you = :deep_bow
      :offered(:apology | :gift(_) | :request(_), none) => cues.you = :bow
      :offered(_, none) | :answered(_, :gracious) => cues.you = :nod
      :answered(_, :blunt) | :happened(:cut_in | :bargained) => cues.kappa = :shiver
      :replied(_, _, reply) => cues = Cues { kappa: pose(reply), splashes: reply.water < 0 }
      :happened(:refilled) => cues = Cues { you: :deep_bow, kappa: :hop }
      :happened(:dived) => cues.dives = true
      :gestured(_) | :met_again(_) | :happened(:went_home) => {}
    }
  }

  cues
}
