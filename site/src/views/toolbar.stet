// The buttons above the game, and the dialogs that they open.
import icons { Icon }
import widgets/dialog
import ../rules/ending { Ending }
import ../sound
import ../story
import ./gallery { Gallery }
import ./help { Help }
import ./night_list { NightList }

type Panel = nights | help | endings | restart

pub view Toolbar() {
  var panel: Panel? = none

  <div class="seasons">
    if story.place.night is not none {
      <button class="ghost" on.click={story.make(:back_to_story)}>
        <Icon name={icons.leaf}/>"Back to the story"
      </button>
    }
    <button class="ghost" on.click={@panel = :nights}>
      <Icon name={icons.flower}/>"Spring nights"
    </button>
  </div>
  <Tool icon={icons.book_open} label="How to play" on.click={@panel = :help}/>
  <Tool
    icon={icons.images}
    label="Endings {story.endings_seen.size}/{Ending.all.size}"
    on.click={@panel = :endings}
  />
  <Tool
    icon={icons.rotate_ccw}
    label="Try again"
    disabled={story.place.night is none and story.place.moves.is_empty()}
    on.click={
      if story.place.night is some(night) {
        story.make(:retry_night(story.place, night))
      } else {
        @panel = :restart
      }
    }
  />
  <Tool
    icon={if sound.is_on { icons.volume_2 } else { icons.volume_x }}
    label="Sound"
    aria-pressed={sound.is_on}
    on.click={sound.toggle()}
  />
  match @panel {
    some(:nights) => <NightList on.close={@panel = none}/>
    some(:help) => <Help on.close={@panel = none}/>
    some(:endings) => <Gallery seen={story.endings_seen} on.close={@panel = none}/>
    some(:restart) => <Restart on.close={@panel = none}/>
    none => {}
  }
}

view Tool(icon: icons.Drawing, label: Str, ...button) {
  <button class="ghost tool" aria-label={label} ...>
    <Icon name={icon}/><span class="wide-only">{label}</span>
  </button>
}

view Restart(on.close) {
  var seen = story.place  // The story as it was when this dialog opened.

  <dialog.Dialog aria-label="Turn back the river" on.close={on.close()}>
    <div class="stack">
      <h2>"Turn back the river?"</h2>
      <p>"It will be as if none of it had been said. You keep the endings that you’ve seen."</p>
      <div class="row">
        <button
          class="primary"
          on.click={
            story.make(:retry_story(@seen, :evening))
            on.close()
          }
        >
          "Redo this evening"
        </button>
        <button
          on.click={
            story.make(:retry_story(@seen, :story))
            on.close()
          }
        >
          "Start over"
        </button>
        <button class="ghost" autofocus on.click={on.close()}>"Cancel"</button>
      </div>
    </div>
  </dialog.Dialog>
}
