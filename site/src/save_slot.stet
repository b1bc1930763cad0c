// The browser's copy of the save. The slot is private, so that nothing can write over a damaged
// save without saying so.
import storage
import widgets/toasts
import ./rules/salvage { is_damaged, read_save }
import ./rules/save { Saved }

const save_key = "manners-at-the-river"

live slot = storage.slot(save_key, Saved(), from_text: read_save)

pub live saved = @slot.value

// Changes the newest save, which may be another tab's.
pub fn change<R: Owned>(make_change: pure fn(edit Saved) -> R) -> R {
  report_damage()  // A tab that slept may not have heard of it.
  @slot.change(make_change)
}

task check_on_opening {
  report_damage()
  keep_awards()
}

// Today's rules may have given an old story a new ending, or an old attempt a new lantern, which
// has to outlast them too.
pub fn keep_awards() {
  if @saved.endings_seen() != @saved.endings { change(it => it.keep_ending()) }
  if @saved.spring is some(spring) and @saved.prizes() != spring.lanterns {
    change(it => it.keep_lantern())
  }
}

live other_tabs = storage.watch(save_key, on.outside_change: report_damage())

var last_checked: Text? = none

fn report_damage() {
  text = Storage.get(:local, save_key) else return
  if text != @last_checked and is_damaged(text) {
    toasts.show("Some of your save couldn’t be read, and was lost.", kind: :warning, duration: 0s)
  }

  @last_checked = text
}
