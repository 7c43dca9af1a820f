// The controls of a message that's been scheduled.
import icons { Icon }
import widgets/toasts
import ../rules/change { Decision }
import ../rules/download { Download, Downloads, has_guess, total_size }
import ../rules/message { Message, Version }
import ../rules/plan { due_day }
import ../rules/units { Day }
import ../ship
import ../words
import ./size_form { SizeForm }

// The list of days stops here, so that a far-off port doesn't make it endless.
const max_days_listed = 60

// The downloads whose real sizes he's being asked for.
var measuring: Downloads? = none

pub view Booking(message: Message, version: Version, day: Day) {
  live due = due_day(day, ship.today)

  <div class="booking">
    <select
      aria-label="Day for {message.title}"
      value={@due}
      on.change={await move(message.id, version, value)}
    >
      for option in days_to_choose(@due) {
        <option value={option}>{words.day_name(option, ship.today)}</option>
      }
    </select>
    <DownloadButton message={message} version={version}/>
  </div>
}

fn days_to_choose(due: Day) -> List<Day> {
  end = ship.voyage.port_day.clamp(ship.today + 1, ship.today + max_days_listed)
  var days = List<Day>()
  for day in ship.today..end { days.push(day) }
  if not days.has(due) { days.push(due) }
  days
}

fn move(message_id: Int, version: Version, day: Day) {
  await ship.make(:decide([Decision { message_id, choice: :schedule(version, day) }]))
}

// The page can't fetch the message itself. He presses this first, so that any warning comes before
// the data is spent, and then opens the message in his chat app.
pub view DownloadButton(message: Message, version: Version, ...button) {
  <button
    class="small"
    aria-label="Download now: {message.title}"
    on.click={begin([Download { seen: message, version }])}
    ...
  >
    <Icon name={icons.download}/>
    "Download now"
  </button>
}

// `batch` is the one that was last drawn, so a press covers just what he saw.
pub view DownloadAllButton(batch: Downloads) {
  live total = words.about(words.size(total_size(batch)), has_guess(batch))

  <button class="primary download-all" on.click={begin(batch)}>
    <Icon name={icons.download}/>
    "Download all {batch.size} ({@total})"
  </button>
}

fn begin(downloads: Downloads) {
  if has_guess(downloads) { @measuring = downloads } else { count(downloads) }
}

// The page draws this once, since a message can have two buttons, and either can go at any time.
pub view SizeQuestion() {
  if @measuring is some(downloads) {
    <SizeForm
      downloads={downloads}
      key={downloads.map(it => it.seen.id)}
      on.measure={count(value)}
      on.close={@measuring = none}
    />
  }
}

action count(downloads: Downloads) {
  skip if running

  if await ship.make(:download(downloads)) {
    @measuring = none
    toasts.show(report(downloads), kind: :success)

    // The next message's button has moved under the pointer, where a double click would hit it.
    await sleep(400ms)
  }
}

fn report(downloads: Downloads) -> Text {
  total = words.size(total_size(downloads))
  match downloads {
    [only] => "Counted {total}. Now open “{only.seen.title}” in your chat app."
    else => "Counted {downloads.size} messages, {total} in all. Now open them in your chat app."
  }
}
