// The frame of each form that records an entry: a job, a cutting, a correction or a settlement.
import messages { translate }
import widgets/dialog
import widgets/toasts

// `children` are the form's fields. Its `on.submit` makes the call, and then calls `show_recorded`.
pub view RecordingDialog(
  title: Str,
  subtitle: Text? = none,
  button: Str,
  is_ready: Bool = true,
  dialog_class: Literal? = none,
  children: view(),
  on.close,
  ...form,
) {
  <dialog.AlertDialog class={dialog_class} aria-labelledby="recording-title" on.close={on.close()}>
    <form ...>
      if subtitle is some(line) {
        <hgroup><h2 id="recording-title">{title}</h2><p>{line}</p></hgroup>
      } else {
        <h2 id="recording-title">{title}</h2>
      }
      children()
      <footer>
        <button type="button" on.click={on.close()}>{translate("Cancel")}</button>
        <button class="primary" disabled={not is_ready}>{button}</button>
      </footer>
    </form>
  </dialog.AlertDialog>
}

pub fn show_recorded() {
  toasts.show(translate("Recorded. Now the other side has to confirm it."), kind: :success)
}
