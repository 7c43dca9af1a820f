// Adds messages to the queue, or corrects one.
import widgets/toasts
import ../rules/message { Message, MessageKind, guess_smaller_size }
import ../ship
import ../typed_size { read_weight }
import ../words
import ./form { FormButtons, FormDialog, NameField, SizeField, new_id }

pub view MessageForm(message: Message?, on.close) {
  var id = message?.id else new_id()
  var title = message?.title else ""
  var sender = message?.sender else ""
  var kind = message?.kind else MessageKind.photo
  var full = message.map(it => words.size(it.full_size)) else ""
  var smaller = message.map(it => typed_smaller_size(it)) else ""
  var wants_another = false
  var has_tried = false

  live full_size = read_weight(@full)
  live guess = @full_size.map(size => guess_smaller_size(@kind, size))
  live smaller_size = if @smaller.is_blank() { @guess } else { read_weight(@smaller) }
  live is_too_large = @full_size is some(whole) and @smaller_size is some(part) and part > whole

  fn save() {
    @has_tried = true
    (some(whole), some(part)) = (@full_size, @smaller_size) else return
    if part > whole { return }
    saved = Message {
      id: @id,
      sender: @sender.trim(),
      title: @title.trim(),
      kind: @kind,
      full_size: whole,
      smaller_size: part,
    }

    if not await ship.make(:put_message(saved, message)) { return }
    if @wants_another { start_another() } else { await on.close() }
  }

  // The sender and the kind stay, since a backlog is usually copied one chat at a time.
  fn start_another() {
    toasts.show("Added “{@title.trim()}”.")
    (@id, @title, @full, @smaller, @has_tried) = (new_id(), "", "", "", false)
    Window.focus("message-title")
  }

  <FormDialog
    title={if message is none { "Add a message" } else { "Edit message" }}
    on.close={on.close()}
  >
    <form on.submit={await save()}>
      <NameField
        label="What is it?"
        text={edit @title}
        id="message-title"
        placeholder="Bea’s school play"
      />
      <div class="pair">
        <NameField label="From" text={edit @sender} placeholder="Liza"/>
        <label>
          "Kind"
          <select value={edit @kind}>
            for option in MessageKind.all { <option value={option.name}>{option.label}</option> }
          </select>
        </label>
        <SizeField
          label="Full size"
          text={edit @full}
          is_wrong={@has_tried and @full_size is none}
          placeholder="48 MB"
        />
        <SizeField
          label="Smaller version"
          text={edit @smaller}
          is_wrong={@has_tried and not @smaller.is_blank() and @smaller_size is none}
          placeholder={@guess.map(size => "About {words.size(size)}") else "Optional"}
        />
      </div>
      if @has_tried and @is_too_large {
        <small class="danger" role="alert">
          "The smaller version can’t be larger than the full one."
        </small>
      }
      <small class="muted">
        "The smaller version is a low-quality copy, which the sender may have to send again. "
        "Leave it blank for a guess."
      </small>
      if message is none {
        <label><input type="checkbox" checked={edit @wants_another}/>"I have more to add"</label>
      }
      <FormButtons submit="Save message" on.cancel={on.close()}></FormButtons>
    </form>
  </FormDialog>
}

// A guess is left blank, so that it follows the full size if that's corrected.
fn typed_smaller_size(message: Message) -> Text {
  if message.is_guess(:smaller) { "" } else { words.size(message.smaller_size) }
}
