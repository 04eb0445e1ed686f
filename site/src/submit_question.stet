// A question that a form asks when its save has been refused for want of an answer. Draw it inside
// the form, which its button then sends again. Making a second call after `dialog.confirm` won't
// do, since the page goes by the press's first call, and warns that what was typed wasn't saved.
import widgets/dialog

// Keeps what a form is asking about, from its refused save until the person answers.
pub helper form_question<T: Copy + Owned>() {
  pub var shown: T? = none

  pub fn ask(about: T) { @shown = about }

  pub fn cancel() { @shown = none }

  // Call this as the form is sent. While the question is shown, only its own button can do that, so
  // this closes it and returns what they've accepted. It's none if they weren't being asked.
  pub fn take_accepted() -> T? { @shown.take() }
}

pub view SubmitQuestion(title: Str, detail: Str, accept: Str, on.cancel, ...button) {
  <dialog.AlertDialog class="confirm" aria-label={title} on.close={on.cancel()}>
    <h2>{title}</h2>
    <p>{detail}</p>
    <footer>
      <button type="button" autofocus on.click={on.cancel()}>"Cancel"</button>
      <button class="primary" ...>{accept}</button>
    </footer>
  </dialog.AlertDialog>
}
