// Grandmother, who speaks up all through the story, but in spring only when she's asked.
import ../rules/advice { advice }
import ../rules/game { Game }
import ../story
import ../words/sayings { saying }
import ../words/counsel { counsel }

pub view Grandmother(game: Game) {
  if game.occasion is :story(_) {
    <p class="advice"><b>"Grandmother would say: "</b><q>{saying(advice(game))}</q></p>
  } else {
    <div class="advice on-request">
      <button class="small" on.click={story.make(:ask_grandmother(story.place))}>
        "Ask Grandmother"
      </button>
      <p role="status">
        if story.is_advised {
          <q>{counsel(game)}</q>
        } else if story.has_asked_grandmother {
          <i>"You have asked, so a win will light a paper lantern."</i>
        } else {
          <i>"Asking burns nothing, but rules out gold for this attempt."</i>
        }
      </p>
    </div>
  }
}
