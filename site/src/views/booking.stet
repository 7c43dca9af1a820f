// The controls of a message that's been scheduled.
import ../rules/change { Decision }
import ../rules/message { Message, Version }
import ../rules/plan { due_day }
import ../rules/units { Day }
import ../ship
import ../words
import ./downloading { DownloadButton }

// The list of days stops here, so that a far-off port doesn't make it endless.
const max_days_listed = 60

pub view Booking(message: Message, version: Version, day: Day) {
  live due = due_day(day, ship.today)

  <div class="booking">
    <select
      aria-label="Day for {message.title}"
      value={@due}
      on.change={await move(message.id, version, value)}
    >
      for option in days_to_choose(@due) {
        <option value={option}>{words.day_name(option, ship.today)}</option>
      }
    </select>
    <DownloadButton message={message} version={version}/>
  </div>
}

fn days_to_choose(due: Day) -> List<Day> {
  end = ship.voyage.port_day.clamp(ship.today + 1, ship.today + max_days_listed)
  var days = List<Day>()
  for day in ship.today..end { days.push(day) }
  if not days.has(due) { days.push(due) }
  days
}

fn move(message_id: Int, version: Version, day: Day) {
  await ship.make(:decide([Decision { message_id, choice: :schedule(version, day) }]))
}
