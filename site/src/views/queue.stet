// The messages from home.
import icons { Icon }
import ../rules/message { Message, MessageKind }
import ../ship
import ../words
import ./choices { Choices }

pub view Queue() {
  <section id="messages" aria-labelledby="messages-title">
    <header><h2 id="messages-title">"Messages from home"</h2></header>
    <ul class="messages">
      for message in ship.voyage.messages.filter(it => it.is_queued()) {
        <li class="message panel">
          <Heading message={message}/>
          <Choices message={message}/>
        </li>
      }
    </ul>
  </section>
}

view Heading(message: Message) {
  <div class="heading">
    <span class="emblem {message.kind.name}"><Icon name={kind_icon(message.kind)}/></span>
    <div class="names">
      <h3>{message.title}</h3>
      <small>"{message.kind.label} from {message.sender}"</small>
    </div>
    match message.status {
      :waiting => <span class="badge">"Waiting"</span>
      :scheduled(_, day) => <span class="badge primary">
        "Scheduled {words.when(max(day, ship.today), ship.today)}"
      </span>
      :downloaded(_, _) => <span class="badge success">"Downloaded"</span>
      :skipped => <span class="badge">"Skipped"</span>
    }
  </div>
}

pub fn kind_icon(kind: MessageKind) -> icons.Drawing {
  match kind {
    :photo => icons.image
    :voice_note => icons.mic
    :video => icons.clapperboard
  }
}
