// Asks for the real size of each smaller version that's only a guess, before any is counted.
import ../rules/download { Download, Downloads, is_batch }
import ../rules/message { Message }
import ../rules/units { Weight }
import ../typed_size { read_weight }
import ../words
import ./form { FormButtons, FormDialog, SizeField }

pub view SizeForm(downloads: Downloads, on.measure: Downloads, on.close) {
  var typed = downloads.map(it => words.size(it.size()))
  var has_tried = false

  live is_several = is_batch(downloads)
  live measured = with_real_sizes(downloads, @typed)

  fn save() {
    @has_tried = true
    if @measured is some(measured) { on.measure(measured) }
  }

  (title, submit): (Text, Text) = if @is_several {
    ("How big are the smaller versions?", "Count all {downloads.size}")
  } else {
    ("How big is “{downloads[0].seen.title}”?", "Count this download")
  }

  <FormDialog title={title} on.close={on.close()}>
    <form on.submit={save()}>
      if @is_several {
        <small class="muted">
          "Each size here is only a guess. Enter the one that your chat app shows."
        </small>
      }
      for at, download in downloads key at {
        if download.is_guess() {
          <RealSizeField
            label={if @is_several { "Real size of “{download.seen.title}”" } else { "Real size" }}
            message={download.seen}
            text={edit @typed[at]}
            has_tried={@has_tried}
          />
        }
      }
      if not @is_several {
        <small class="muted">
          "{words.size(downloads[0].size())} is only a guess. "
          "Enter the size that your chat app shows for the smaller version."
        </small>
      } else if @has_tried and @measured is none {
        // In a long form, the field that's wrong may be out of sight.
        <small class="danger">"Nothing is counted until the marked sizes are corrected."</small>
      }
      <FormButtons submit={submit} on.cancel={on.close()}></FormButtons>
    </form>
  </FormDialog>
}

// It's none unless every guess has been given a size that will do.
fn with_real_sizes(downloads: Downloads, typed: [Text]) -> Downloads? {
  var measured = downloads
  for at, it in downloads {
    if it.is_guess() {
      measured[at] = Download { ..it, real_size: try read_real_size(typed[at], it.seen) }
    }
  }

  measured
}

fn read_real_size(typed: Str, message: Message) -> Weight? {
  size = try read_weight(typed)
  if size <= message.full_size { size } else { none }
}

view RealSizeField(label: Str, message: Message, edit text: Text, has_tried: Bool) {
  live size = read_weight(@text)

  <SizeField label={label} text={edit @text} is_wrong={has_tried and @size is none}/>
  if has_tried and @size is some(size) and size > message.full_size {
    <small class="danger" role="alert">
      "The smaller version can’t be larger than the full one, which is {words.size(message.full_size)}."
    </small>
  }
}
