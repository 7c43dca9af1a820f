// What the page's forms have in common.
import time
import widgets/dialog
import ../rules/units { Day }

pub fn to_date(day: Day) -> time.Date { time.Date.from_day_number(day) }

// Ids are random, so that two tabs never choose the same one.
pub fn new_id() -> Int { Random.below(1 << 50) }

// A click outside doesn't close it, since on a rolling ship that would lose too many entries.
pub view FormDialog(title: Str, on.close, children: view()) {
  <dialog.AlertDialog class="form-dialog" aria-label={title} on.close={on.close()}>
    <h2>{title}</h2>
    children()
  </dialog.AlertDialog>
}

pub view FormButtons(submit: Str, on.cancel, children: view()) {
  <footer>
    children()
    <button type="button" on.click={on.cancel()}>"Cancel"</button>
    <button class="primary">{submit}</button>
  </footer>
}

pub view NameField(label: Str, edit text: Text, ...input) {
  <label>
    {label}
    <input required pattern=`.*\S.*` maxlength="60" autocomplete="off" value={edit @text} .../>
  </label>
}

// `is_wrong` is for after he's tried to save, so that a half-typed size isn't marked.
pub view SizeField(label: Str, edit text: Text, is_wrong: Bool, ...input) {
  <div class="field">
    <label>
      {label}
      <input autocomplete="off" aria-invalid={is_wrong} value={edit @text} .../>
    </label>
    if is_wrong {
      <small class="danger" role="alert">"Write a size, such as 12.5 MB or 1 GB."</small>
    }
  </div>
}
