// The messages from home.
import icons { Icon }
import ../rules/message { Message }
import ../ship
import ../words
import ./booking { Booking }
import ./choices { Choices }
import ./emblems { message_icon }

pub view Queue() {
  <section id="messages" aria-labelledby="messages-title">
    <header><h2 id="messages-title">"Messages from home"</h2></header>
    <ul class="messages">
      for message in ship.voyage.messages.filter(it => it.is_queued()) {
        <li class="message panel">
          <Heading message={message}/>
          <Choices message={message}/>
          if message.status is :scheduled(version, day) {
            <Booking message={message} version={version} day={day}/>
          }
        </li>
      }
    </ul>
  </section>
}

view Heading(message: Message) {
  <div class="heading">
    <span class="emblem {message.kind.name}"><Icon name={message_icon(message.kind)}/></span>
    <div class="names">
      <h3>{message.title}</h3>
      <small>"{message.kind.label} from {message.sender}"</small>
    </div>
    match message.status {
      :waiting => <span class="badge">"Waiting"</span>
      :scheduled(_, day) => <span class="badge primary">
        "Scheduled {words.when(max(day, ship.today), ship.today)}"
      </span>
      :downloaded(_, _) => <span class="badge success">"Downloaded"</span>
      :skipped => <span class="badge">"Skipped"</span>
    }
  </div>
}
