// One message, in the queue or out of it.
import icons { Icon }
import widgets/menus
import widgets/toasts
import ../rules/change { Change, Decision }
import ../rules/message { Message, Status }
import ../rules/plan { due_day }
import ../ship
import ../words
import ./booking { Booking }
import ./choices { Choices }
import ./emblems { message_icon }

pub view MessageCard(message: Message, on.correct) {
  live rank = ship.voyage.rank_of(message.sender)

  <li class="message panel">
    <div class="heading">
      <span class="emblem {message.kind.name}"><Icon name={message_icon(message.kind)}/></span>
      <div class="names">
        <h3>{message.title}</h3>
        <small>
          "{message.kind.label} from {message.sender}"
          if @rank != :usual { <span class="rank">"Ranked {@rank.label}"</span> }
          <StatusBadge message={message}/>
        </small>
      </div>
      if message.is_queued() {
        <MoreMenu message={message} on.correct={on.correct()}/>
      } else {
        <button class="small" aria-label="Put back {message.title}" on.click={put_back(message)}>
          "Put back"
        </button>
      }
    </div>
    if message.is_queued() { <Choices message={message}/> }
    if message.status is :scheduled(version, day) {
      <Booking message={message} version={version} day={day}/>
    }
  </li>
}

view StatusBadge(message: Message) {
  live is_back =
    ship.offers.any(it => it.pick.message.id == message.id and it.is_urgent(ship.today))

  match message.status {
    :waiting if @is_back => <span class="badge warning">"Back from waiting"</span>
    :waiting => <span class="badge">"Waiting"</span>
    :scheduled(_, day) => <span class="badge primary">
      "Scheduled {words.when(due_day(day, ship.today), ship.today)}"
    </span>
    :downloaded(version, day) => <span class="badge success">
      "{words.version_name(version)}, downloaded {words.when(day, ship.today)}"
    </span>
    :skipped => <span class="badge">"Skipped"</span>
  }
}

view MoreMenu(message: Message, on.correct) {
  live skip = Change.decide([Decision { message_id: message.id, choice: :skip }])

  <menus.Menu class="ghost icon" aria-label="More for {message.title}">
    view label() { <Icon name={icons.ellipsis}/> }
    <menus.MenuItem on.click={on.correct()}>"Edit"</menus.MenuItem>
    <menus.MenuItem on.click={move_out(:download_on_wifi([message.id]), message.id)}>
      "I got it on Wi-Fi"
    </menus.MenuItem>
    <menus.MenuItem on.click={move_out(@skip, message.id)}>"Skip it"</menus.MenuItem>
  </menus.Menu>
}

fn put_back(message: Message) {
  refund = if message.status == :skipped { "" } else { " Any data that it used stays spent." }
  move_out(:requeue(message.id), message.id, note: refund)
}

// The card leaves the list that he's looking at, so this says where it went. That's read
// afterward, since another tab may have moved or cleared the message first.
action move_out(change: Change, id: Int, note: Text = "") {
  queue if running

  if not await ship.make(change) { return }
  message = ship.voyage.messages.first_where(it => it.id == id) else return
  toasts.show("“{message.title}” is {whereabouts(message.status)}.{note}")
}

table whereabouts(status: Status) -> Str {
  :waiting          => "waiting again"
  :scheduled(_, _)  => "scheduled"
  :downloaded(_, _) => "under Downloaded"
  :skipped          => "under Skipped"
}
