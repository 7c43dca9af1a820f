// Download now and Download all, and the page's question about real sizes.
import icons { Icon }
import widgets/toasts
import ../rules/download { Download, Downloads, has_guess, total_size }
import ../rules/message { Message, Version }
import ../ship
import ../words
import ./size_form { SizeForm }

// The downloads whose real sizes he's being asked for.
var measuring: Downloads? = none

// The page can't fetch the message itself. He presses this first, so that any warning comes before
// the data is spent, and then opens the message in his chat app.
pub view DownloadButton(message: Message, version: Version, ...button) {
  <button
    class="small"
    aria-label="Download now: {message.title}"
    on.click={begin([Download { seen: message, version }])}
    ...
  >
    <Icon name={icons.download}/>
    "Download now"
  </button>
}

// `batch` is the one that was last drawn, so a press covers just what he saw.
pub view DownloadAllButton(batch: Downloads) {
  live total = words.about(words.size(total_size(batch)), has_guess(batch))

  <button class="primary download-all" on.click={begin(batch)}>
    <Icon name={icons.download}/>
    "Download all {batch.size} ({@total})"
  </button>
}

fn begin(downloads: Downloads) {
  if has_guess(downloads) { @measuring = downloads } else { count(downloads) }
}

// The page draws this once, since a message can have two buttons, and either can go at any time.
pub view SizeQuestion() {
  if @measuring is some(downloads) {
    <SizeForm
      downloads={downloads}
      key={downloads.map(it => it.seen.id)}
      on.measure={count(value)}
      on.close={@measuring = none}
    />
  }
}

action count(downloads: Downloads) {
  skip if running

  if await ship.make(:download(downloads)) {
    @measuring = none
    toasts.show(report(downloads), kind: :success)

    // The next message's button has moved under the pointer, where a double click would hit it.
    await sleep(400ms)
  }
}

fn report(downloads: Downloads) -> Text {
  total = words.size(total_size(downloads))
  match downloads {
    [only] => "Counted {total}. Now open “{only.seen.title}” in your chat app."
    else => "Counted {downloads.size} messages, {total} in all. Now open them in your chat app."
  }
}
