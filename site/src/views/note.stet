// A dialog with a title and a button to close it.
import widgets/dialog

pub view Note(title: Str, children: view(), on.close) {
  <dialog.Dialog class="note" aria-label={title} on.close={on.close()}>
    <header>
      <h3>{title}</h3>
      <button class="small" on.click={on.close()}>"Close"</button>
    </header>
    children()
  </dialog.Dialog>
}
