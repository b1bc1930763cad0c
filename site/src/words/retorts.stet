// What the kappa does and says in each of its replies.
import ../rules/courtesy { Offer }
import ../rules/replies { Reply }
import ./troubles { tale }

pub table reply_deed(reply: Reply) -> Str {
  :nods                                   => "It gives the smallest nod that counts."
  :bows                                   => "It bows with care, and slops a little."
  :bows_deeply                            => "It bows deeply, and water pours down its beak."
  :bows_and_wonders                       => "It bows deeply, then eyes the puddle."
  :guards_dish                            => "It bows with both hands clamped over its dish."
  :spills                                 => "It bows with its whole heart, and the last of the water runs out."
  :scoffs                                 => "It snorts."
  :demurs                                 => "It waves this away."
  :blushes                                => "It turns a darker green."
  :swoons                                 => "The praise goes straight to its empty head."
  :snaps                                  => "It clacks its beak."
  :chats                                  => "It is delighted to be asked."
  :stalls                                 => "It scratches its head in thought, with a very wet hand."
  :forgives                               => "Its shoulders come down."
  :protests                               => "It shakes its head so hard that it splashes."
  :stays_cold                             => "It looks through you."
  :eats_crossly                           => "It eats the cucumber, glaring."
  :feasts                                 => "It bounces, and the cucumber is gone."
  :swigs                                  => "It throws back the sake, and a good deal of water."
  :toasts                                 => "It tips its head back to drink, and the dish tips too."
  :saves_drink                            => "It feels its dish, and corks the flask."
  :shudders                               => "It shudders from dish to toes."
  :agrees                                 => "It slaps its knee."
  :repays                                 => "It takes your hands."
  :obeys                                  => "It grinds its beak."
  :refuses_for_mood or :refuses_for_water => "It declines, beautifully."
}

// `retort` is the part of its answer that belongs to this one compliment or question.
pub fn reply_speech(reply: Reply, offer: Offer, retort: Str) -> Text {
  :request(trouble) = offer else return small_talk(reply, retort)
  match reply {
    :refuses_for_mood => tale(trouble).wrong_mood
    :refuses_for_water => tale(trouble).wrong_water
    :obeys => "I gave my word, so it is done. I hope that it was worth the price."
    :repays if trouble.mood != :grateful => "After what you did for me? It is done already."
    else => tale(trouble).agreement
  }
}

fn small_talk(reply: Reply, retort: Str) -> Text {
  match reply {
    :nods => "Hm."
    :bows => "The honor is mine."
    :bows_deeply => "No, no, the honor is entirely mine!"
    :bows_and_wonders => "Entirely mine! There is rather a lot of bowing tonight."
    :guards_dish => "Honored. And I know just what you are up to."
    :spills => "My dear friend, the honor is… oh. Oh dear."
    :scoffs => "How kind. And how sudden."
    :demurs => "You are too kind. {retort}"
    :blushes => "You noticed! {retort}"
    :swoons => "Oh, stop. No, go on. {retort}"
    :snaps => "Thank you for asking. I would rather not say."
    :forgives => "Well. Since you put it so nicely, it is water under the bridge."
    :protests => "There is nothing to forgive! If anyone is at fault, I am."
    :stays_cold => "Acknowledged."
    :eats_crossly => "Thank you. This changes very little. Is there another?"
    :feasts => "A cucumber! With the bumps still on!"
    :swigs => "Your health. And another thing…"
    :toasts => "Your health! Is it raining behind me?"
    :saves_drink => "How generous. I shall save it for a wetter moment."
    :shudders => "A gourd. How… buoyant. Thank you so very much."
    else => retort
  }
}
