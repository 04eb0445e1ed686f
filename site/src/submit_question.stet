// A question that a form asks when its save has been refused for want of an answer. Draw it inside
// the form, which its button then sends again. Making a second call after `dialog.confirm` won't
// do, since the page goes by the press's first call, and warns that what was typed wasn't saved.
import widgets/dialog

pub view SubmitQuestion(title: Str, detail: Str, accept: Str, on.cancel, ...button) {
  <dialog.AlertDialog class="confirm" aria-label={title} on.close={on.cancel()}>
    <h2>{title}</h2>
    <p>{detail}</p>
    <footer>
      <button type="button" autofocus on.click={on.cancel()}>"Cancel"</button>
      <button class="primary" ...>{accept}</button>
    </footer>
  </dialog.AlertDialog>
}
