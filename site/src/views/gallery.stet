// The endings that you've seen, and clues to the rest.
import ../art/prints { Print }
import ../rules/courtesy { Trouble }
import ../rules/ending { Ending }
import ../words/epilogues { bond, epilogue }
import ./broad_dialog { BroadDialog }

pub view Gallery(seen: [Ending], on.close) {
  <BroadDialog title="Endings" on.close={on.close()}>
    <div class="gallery">
      for ending in Ending.all {
        words = epilogue(ending)
        <section>
          if seen.has(ending) {
            <Print ending={ending} mended={Trouble.all} description={words.picture}/>
            <h3>{words.title}</h3>
          } else {
            <div class="unseen" aria-hidden="true">"?"</div>
            <h3>{bond(ending)}</h3>
          }
          <p>{words.clue}</p>
        </section>
      }
    </div>
  </BroadDialog>
}
