// The button that undoes your latest move. It has no icon, which would look like "Try again".
import ../story

pub view TakeBack(...button) {
  <button ... disabled={not story.can_take_back} on.click={story.take_back_move()}>
    "Take back"
  </button>
}
