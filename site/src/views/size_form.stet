// Asks for the real size of a smaller version, before a download whose size is only a guess.
import ../rules/change { Measured }
import ../rules/message { Message }
import ../typed_size { read_weight }
import ../words
import ./form { FormButtons, FormDialog, SizeField }

pub view SizeForm(message: Message, on.measure: Measured, on.close) {
  var typed = words.size(message.smaller_size)
  var has_tried = false

  live size = read_weight(@typed)

  fn save() {
    @has_tried = true
    if @size is some(size) and size <= message.full_size {
      on.measure(Measured { seen: message, size })
    }
  }

  <FormDialog title="How big is “{message.title}”?" on.close={on.close()}>
    <form on.submit={save()}>
      <SizeField label="Real size" text={edit @typed} is_wrong={@has_tried and @size is none}/>
      if @has_tried and @size is some(size) and size > message.full_size {
        <small class="danger" role="alert">
          "The smaller version can’t be larger than the full one, which is {words.size(message.full_size)}."
        </small>
      }
      <small class="muted">
        "{words.size(message.smaller_size)} is only a guess. "
        "Enter the size that your chat app shows for the smaller version."
      </small>
      <FormButtons submit="Count this download" on.cancel={on.close()}></FormButtons>
    </form>
  </FormDialog>
}
