// The frame that the town's list and the album share.
import widgets/dialog

pub view TitledDialog(label: Str, title: Str, summary: Str, on.close, children: view()) {
  <dialog.Dialog class="titled" aria-label={label} on.close={on.close()}>
    <header>
      <h2>{title}</h2>
      <p>{summary}</p>
      <button on.click={on.close()}>"Close"</button>
    </header>
    children()
  </dialog.Dialog>
}
