// The twelve spring nights to choose from, each with its lantern.
import ../art/prints { RiverOfLanterns }
import ../art/prize { PrizeLantern }
import ../rules/nights { Night, night_troubles }
import ../rules/place { Place }
import ../rules/spring { best_lantern, is_open, nights_won }
import ../rules/winning { is_winning }
import ../story
import ../words/outcomes { lantern_name }
import ../words/transcript { heading }
import ../words/troubles { tale }
import ./broad_dialog { BroadDialog }

table Progress | label: Str {
  under_way    | "Under way"
  won          | "Won"
  lost         | "Lost"
}

fn progress_at(attempt: Place) -> Progress {
  game = attempt.game()
  if not game.is_over { :under_way } else if is_winning(game) { :won } else { :lost }
}

pub view NightList(on.close) {
  var seen = story.place_in_spring  // The attempt as it was when this dialog opened.

  live progress = @seen.map(attempt => progress_at(attempt))

  fn choose(night: Night) {
    story.make(:choose_night(@seen, night))
    on.close()
  }

  <BroadDialog title="Twelve spring nights" on.close={on.close()}>
    <p class="tally">
      "{nights_won(story.prizes)} of {Night.all.size} lanterns lit."
      if @seen?.night is some(night) and @progress != :won {
        " Starting another night drops your attempt at night {night.number()}."
      }
    </p>
    <Keepsake/>
    <ol class="nights">
      for night in Night.all {
        <li>
          <NightButton
            night={night}
            progress={if night == @seen?.night { @progress } else { none }}
            on.click={choose(night)}
          />
        </li>
      }
    </ol>
  </BroadDialog>
}

// The picture that all twelve lanterns earn.
pub view Keepsake() {
  if nights_won(story.prizes) == Night.all.size {
    <figure class="keepsake">
      <RiverOfLanterns/>
      <figcaption>
        <b>"The River of Lanterns. "</b>
        "You set all twelve afloat. The kappa bows to each, and for once nothing is owed."
      </figcaption>
    </figure>
  }
}

// Only the attempt's own night has any `progress`.
view NightButton(night: Night, progress: Progress?, ...button) {
  live lantern = best_lantern(story.prizes, night)
  live is_closed = progress is none and not is_open(story.prizes, night)
  live troubles = night_troubles(night).map(trouble => tale(trouble).title).join(" · ")
  live status = if progress is some(reached) {
    " · {reached.label}"
  } else if @is_closed {
    " · Closed"
  } else {
    ""
  }
  live standing = "Par {night.par} · {lantern_name(@lantern)}{@status}"

  <button
    class="night"
    class.attempted={progress is not none}
    disabled={@is_closed}
    aria-label={heading(:spring(night))}
    aria-description="{@troubles}. {@standing}"
    ...
  >
    <PrizeLantern lantern={@lantern}/>
    <span><b>{heading(:spring(night))}</b><span>{@troubles}</span><small>{@standing}</small></span>
  </button>
}
