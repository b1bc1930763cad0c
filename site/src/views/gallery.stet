// The endings that you've seen, and clues to the rest.
import widgets/dialog
import ../art/prints { Print }
import ../rules/courtesy { Trouble }
import ../rules/ending { Ending }
import ../words/epilogues { epilogue }

pub view Gallery(seen: [Ending], on.close) {
  <dialog.Dialog class="broad" aria-label="Endings" on.close={on.close()}>
    <header class="row">
      <h2>"Endings"</h2>
      <button class="end" on.click={on.close()}>"Close"</button>
    </header>
    <div class="gallery">
      for ending in Ending.all {
        words = epilogue(ending)
        <section>
          if seen.has(ending) {
            <Print ending={ending} mended={Trouble.all} description={words.picture}/>
            <h3>{words.title}</h3>
          } else {
            <div class="unseen" aria-hidden="true">"?"</div>
            <h3>
              if ending.is_friendship { "A friendship" } else { "A grudge" }
            </h3>
          }
          <p>{words.clue}</p>
        </section>
      }
    </div>
  </dialog.Dialog>
}
