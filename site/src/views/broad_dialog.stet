// The frame of a dialog that's for reading or browsing.
import widgets/dialog

pub view BroadDialog(title: Str, children: view(), on.close) {
  <dialog.Dialog class="broad" aria-label={title} on.close={on.close()}>
    <header class="row">
      <h2>{title}</h2>
      <button class="end" on.click={on.close()}>"Close"</button>
    </header>
    children()
  </dialog.Dialog>
}
