// The button that undoes your latest move. It has no icon, which would look like "Try again".
import browser
import page { Rect }
import ../story

// One that `goes_away` is on a screen that it takes back, so a second press would hit whatever
// has come in its place.
pub view TakeBack(goes_away: Bool = true, ...button) {
  <button
    ...
    data-take-back=""
    // Stet would drop a quick second press, since the first was on another button.
    data-allow-double-press={if @vacated is none { none } else { some("") }}
    disabled={not story.can_take_back}
    on.click={
      // A key's click has no count, and no place.
      if goes_away and event.click_count > 0 {
        (x, y) = (event.client_x - event.x, event.client_y - event.y)
        guard(Rect { x, y, width: event.width, height: event.height })
      }

      story.make(:take_back(story.place))
    }
  >
    "Take back"
  </button>
}

// Where such a button was in the window, until two seconds pass without a press there.
var vacated: Rect? = none

action guard(place: Rect) {
  restart if running

  @vacated = place
  await sleep(2s)
  @vacated = none
}

// These hear each press before the page does, whatever it lands on.
task watch_presses {
  run while @vacated is not none

  window.on_pointerup(event => _ = renew_guard(event), capture: true)  // Even on a disabled button.
  window.on_mousedown(event => drop_if_stray(event), capture: true)    // This would move the focus.
  window.on_click(event => drop_if_stray(event), capture: true)
}

// Returns false if the press is somewhere else.
fn renew_guard(event: MouseEvent) -> Bool {
  place = @vacated else return false

  // A click's place is rounded, and the button was measured as it shrank under the press.
  is_there = place.overlaps(Rect {
    x: event.client_x - 2.0,
    y: event.client_y - 2.0,
    width: 4.0,
    height: 4.0,
  })

  if is_there { guard(place) }
  is_there
}

fn drop_if_stray(event: MouseEvent) {
  if event.detail == 0 or not renew_guard(event) { return }
  if event.target_element?.closest("[data-take-back]") is not none { return }
  event.prevent_default()
  event.stop_immediate_propagation()
}
