// The parts that every dialog with a form is made of.
import widgets/dialog

pub view FormDialog(title: Str, subtitle: Str = "", on.close, children: view()) {
  <dialog.Dialog class="form-dialog" aria-label={title} on.close={on.close()}>
    <hgroup>
      <h2>{title}</h2>
      if not subtitle.is_empty() { <p>{subtitle}</p> }
    </hgroup>
    children()
  </dialog.Dialog>
}

pub view FormButtons(submit: Str, cancel: Str = "Cancel", on.cancel) {
  <footer>
    <button type="button" on.click={on.cancel()}>{cancel}</button>
    <button class="primary">{submit}</button>
  </footer>
}
