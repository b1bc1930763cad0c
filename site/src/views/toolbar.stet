// The buttons above the game, and the dialogs that they open.
import icons { Icon }
import widgets/dialog
import ../story
import ./gallery { Gallery }
import ../rules/ending { Ending }

type Panel = endings | restart

pub view Toolbar() {
  var panel: Panel? = none

  <button class="ghost" on.click={@panel = :endings}>
    <Icon name={icons.images}/>"Endings {story.endings_seen.size}/{Ending.all.size}"
  </button>
  <button class="ghost" disabled={story.moves.is_empty()} on.click={@panel = :restart}>
    <Icon name={icons.rotate_ccw}/>"Try again"
  </button>
  match @panel {
    some(:endings) => <Gallery seen={story.endings_seen} on.close={@panel = none}/>
    some(:restart) => <Restart on.close={@panel = none}/>
    none => {}
  }
}

view Restart(on.close) {
  <dialog.Dialog aria-label="Turn back the river" on.close={on.close()}>
    <div class="stack">
      <h2>"Turn back the river?"</h2>
      <p>"It will be as if none of it had been said. You keep the endings that you’ve seen."</p>
      <div class="row">
        <button
          class="primary"
          on.click={
            story.restart_evening()
            on.close()
          }
        >
          "Redo this evening"
        </button>
        <button
          on.click={
            story.start_over()
            on.close()
          }
        >
          "Start over"
        </button>
        <button class="ghost" autofocus on.click={on.close()}>"Cancel"</button>
      </div>
    </div>
  </dialog.Dialog>
}
