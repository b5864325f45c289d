import widgets/dialog

// A dialog that begins with its title and a Close button. The caller gives it a width.
pub view TitledDialog(title: Str, children: view(), on.close, ...dialog) {
  <dialog.Dialog class="titled" on.close={on.close()} ...>
    <div class="row">
      <h2>{title}</h2>
      <button class="end" on.click={on.close()}>"Close"</button>
    </div>
    children()
  </dialog.Dialog>
}
