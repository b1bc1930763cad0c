// The twelve spring nights to choose from, each with its lantern.
import widgets/dialog
import ../art/prints { RiverOfLanterns }
import ../art/prize { PrizeLantern }
import ../rules/nights { Night, night_troubles }
import ../rules/spring { best_lantern, is_open, nights_won }
import ../story
import ../words/outcomes { lantern_name }
import ../words/transcript { heading }
import ../words/troubles { tale }

pub view NightList(on.close) {
  var seen = story.place_in_spring  // The attempt as it was when this dialog opened.

  live under_way = if @seen?.game().is_over == false { @seen?.night } else { none }

  fn choose(night: Night) {
    story.choose_night(@seen, night)
    on.close()
  }

  <dialog.Dialog class="broad" aria-label="Twelve spring nights" on.close={on.close()}>
    <header class="row">
      <h2>"Twelve spring nights"</h2>
      <button class="end" on.click={on.close()}>"Close"</button>
    </header>
    <p class="tally">
      "{nights_won(story.prizes)} of {Night.all.size} lanterns lit."
      if @under_way is some(night) {
        " Starting another night drops your attempt at night {night.number()}."
      }
    </p>
    <Keepsake/>
    <ol class="nights">
      for night in Night.all {
        <li>
          <NightButton night={night} is_under_way={night == @under_way} on.click={choose(night)}/>
        </li>
      }
    </ol>
  </dialog.Dialog>
}

// The picture that all twelve lanterns earn.
pub view Keepsake() {
  if nights_won(story.prizes) == Night.all.size {
    <figure class="keepsake">
      <RiverOfLanterns/>
      <figcaption>
        <b>"The River of Lanterns. "</b>
        "You set all twelve afloat. The kappa bows to each, and for once nothing is owed."
      </figcaption>
    </figure>
  }
}

view NightButton(night: Night, is_under_way: Bool, ...button) {
  live lantern = best_lantern(story.prizes, night)
  live is_closed = not is_under_way and not is_open(story.prizes, night)
  live troubles = night_troubles(night).map(trouble => tale(trouble).title).join(" · ")
  live status = if is_under_way { " · Under way" } else if @is_closed { " · Closed" } else { "" }
  live standing = "Par {night.par} · {lantern_name(@lantern)}{@status}"

  <button
    class="night"
    class.under-way={is_under_way}
    disabled={@is_closed}
    aria-label={heading(:spring(night))}
    aria-description="{@troubles}. {@standing}"
    ...
  >
    <PrizeLantern lantern={@lantern}/>
    <span><b>{heading(:spring(night))}</b><span>{@troubles}</span><small>{@standing}</small></span>
  </button>
}
