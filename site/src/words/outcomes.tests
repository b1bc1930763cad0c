import ../rules/game { replay }
import ../rules/nights { Night }
import ../rules/stories { moments, night_moments }
import ../rules/winning { lantern_earned }

test "a farewell that asks foretells the parting, and only a friend's doesn't ask" (seed: u32) {
  for moves in moments(seed) {
    said = leaving_warning(replay(moves))
    match replay(moves + [:go_home]).ending()?.is_friendship {
      some(true) => expect said is none or said?.starts_with("You would part friends. ") == true
      some(false) => expect said?.starts_with("You would not part friends.") == true
      none => expect said?.contains("friends") != true
    }
  }
}

test "in spring, going home asks first just when it would lose" (night: Night, seed: u32) {
  for game in night_moments(night, seed) {
    var left = copy game
    if not left.play(:go_home) { continue }
    if lantern_earned(left, false) is none {
      expect leaving_warning(game)?.starts_with("You would not win. ") == true
    } else {
      expect leaving_warning(game) is none
    }
  }
}
