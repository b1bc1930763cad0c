import ../rules/replies { reply_to }
import ../rules/temper { Temper }

test "the kappa has words of its own for everything but a question" (offer: Offer, temper: Temper) {
  expect offer == :question or not reply_speech(reply_to(offer, temper), offer, "").is_empty()
}
