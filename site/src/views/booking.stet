// The controls of a message that's been scheduled.
import icons { Icon }
import widgets/toasts
import ../rules/batch { Batch, total_size }
import ../rules/change { Change, Decision }
import ../rules/message { Message, Version }
import ../rules/units { Day }
import ../ship
import ../words
import ./size_form { BatchSizeForm, SizeForm }

// The list of days stops here, so that a far-off port doesn't make it endless.
const max_days_listed = 60

// What he's being asked the real size of.
type Measuring = nothing | one(Message) | all(Batch)

var measuring = Measuring.nothing

pub view Booking(message: Message, version: Version, day: Day) {
  live due = max(day, ship.today)

  <div class="booking">
    <select
      aria-label="Day for {message.title}"
      value={@due}
      on.change={await move(message.id, version, value)}
    >
      for option in days_to_choose(@due) {
        <option value={option}>{words.day_name(option, ship.today)}</option>
      }
    </select>
    <DownloadButton message={message} version={version}/>
  </div>
}

fn days_to_choose(due: Day) -> List<Day> {
  end = ship.voyage.port_day.clamp(ship.today + 1, ship.today + max_days_listed)
  var days = List<Day>()
  for day in ship.today..end { days.push(day) }
  if not days.has(due) { days.push(due) }
  days
}

fn move(message_id: Int, version: Version, day: Day) {
  await ship.make(:decide([Decision { message_id, choice: :schedule(version, day) }]))
}

// The page can't fetch the message itself. He presses this first, so that any warning comes before
// the data is spent, and then opens the message in his chat app.
pub view DownloadButton(message: Message, version: Version, ...button) {
  <button
    class="small"
    aria-label="Download now: {message.title}"
    on.click={
      if message.is_guess(version) {
        @measuring = :one(message)
      } else {
        download_one(:download(message, version), message.title, message.size(version))
      }
    }
    ...
  >
    <Icon name={icons.download}/>
    "Download now"
  </button>
}

// `batch` is the one that was last drawn, so a press covers just what he saw.
pub view DownloadAllButton(batch: Batch) {
  live has_guess = batch.any(due => due.is_guess())
  live total = "{if @has_guess { "about " } else { "" }}{words.size(total_size(batch))}"

  <button
    class="primary download-all"
    on.click={if @has_guess { @measuring = :all(batch) } else { download_all(batch) }}
  >
    <Icon name={icons.download}/>
    "Download all {batch.size} ({@total})"
  </button>
}

// The page draws this once, since a message can have two buttons, and either can go at any time.
pub view SizeQuestion() {
  match @measuring {
    :nothing => {}
    :one(message) => <SizeForm
      message={message}
      key={message.id}
      on.measure={download_one(:download_measured(value), message.title, value.size)}
      on.close={@measuring = :nothing}
    />
    :all(batch) => <BatchSizeForm
      batch={batch}
      on.measure={download_all(value)}
      on.close={@measuring = :nothing}
    />
  }
}

fn download_one(change: Change, title: Str, size: Int) {
  download(change, "Counted {words.size(size)}. Now open “{title}” in your chat app.")
}

fn download_all(batch: Batch) {
  counted = "{batch.size} messages, {words.size(total_size(batch))} in all"
  download(:download_all(batch), "Counted {counted}. Now open them in your chat app.")
}

action download(change: Change, report: Text) {
  skip if running

  if await ship.make(change) {
    @measuring = :nothing
    toasts.show(report, kind: :success)

    // The next message's button has moved under the pointer, where a double click would hit it.
    await sleep(400ms)
  }
}
