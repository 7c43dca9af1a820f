// Asks for the real size of a smaller version, before a download whose size is only a guess.
import ../rules/batch { Batch, Due }
import ../rules/change { Measured }
import ../rules/message { Message }
import ../rules/units { Weight }
import ../typed_size { read_weight }
import ../words
import ./form { FormButtons, FormDialog, SizeField }

pub view SizeForm(message: Message, on.measure: Measured, on.close) {
  var typed = words.size(message.smaller_size)
  var has_tried = false

  fn save() {
    @has_tried = true
    if read_real_size(@typed, message) is some(size) {
      on.measure(Measured { seen: message, size })
    }
  }

  <FormDialog title="How big is “{message.title}”?" on.close={on.close()}>
    <form on.submit={save()}>
      <RealSizeField label="Real size" message={message} text={edit @typed} has_tried={@has_tried}/>
      <small class="muted">
        "{words.size(message.smaller_size)} is only a guess. "
        "Enter the size that your chat app shows for the smaller version."
      </small>
      <FormButtons submit="Count this download" on.cancel={on.close()}></FormButtons>
    </form>
  </FormDialog>
}

// The same for Download all, with a field for each of its guesses.
pub view BatchSizeForm(batch: Batch, on.measure: Batch, on.close) {
  var typed = batch.map(due => words.size(due.size()))
  var has_tried = false

  live measured = with_real_sizes(batch, @typed)

  fn save() {
    @has_tried = true
    if @measured is some(measured) { on.measure(measured) }
  }

  <FormDialog title="How big are the smaller versions?" on.close={on.close()}>
    <form on.submit={save()}>
      <small class="muted">
        "Each size here is only a guess. Enter the one that your chat app shows."
      </small>
      for at, due in batch key at {
        if due.is_guess() {
          <RealSizeField
            label="Real size of “{due.seen.title}”"
            message={due.seen}
            text={edit @typed[at]}
            has_tried={@has_tried}
          />
        }
      }
      // In a long form, the field that's wrong may be out of sight.
      if @has_tried and @measured is none {
        <small class="danger">"Nothing is counted until the marked sizes are corrected."</small>
      }
      <FormButtons submit="Count all {batch.size}" on.cancel={on.close()}></FormButtons>
    </form>
  </FormDialog>
}

// It's none unless every guess has been given a size that will do.
fn with_real_sizes(batch: Batch, typed: [Text]) -> Batch? {
  var measured = batch
  for at, due in batch {
    if due.is_guess() {
      measured[at] = Due { ..due, real_size: try read_real_size(typed[at], due.seen) }
    }
  }

  measured
}

fn read_real_size(typed: Str, message: Message) -> Weight? {
  size = try read_weight(typed)
  if size <= message.full_size { size } else { none }
}

view RealSizeField(label: Str, message: Message, edit text: Text, has_tried: Bool) {
  live size = read_weight(@text)

  <SizeField label={label} text={edit @text} is_wrong={has_tried and @size is none}/>
  if has_tried and @size is some(size) and size > message.full_size {
    <small class="danger" role="alert">
      "The smaller version can’t be larger than the full one, which is {words.size(message.full_size)}."
    </small>
  }
}
