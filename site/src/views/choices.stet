// A message's three choices, each with its price.
import icons { Icon }
import ../rules/advice { Outcome, book, outcome_of, price_in_seconds }
import ../rules/change { Decision }
import ../rules/message { Message, Version }
import ../ship
import ../words

pub view Choices(message: Message) {
  <div class="choices" role="group" aria-label="What to do with {message.title}">
    <VersionChoice message={message} version={:full}/>
    <VersionChoice message={message} version={:smaller}/>
    <button
      class="choice plain wait"
      aria-pressed={message.status == :waiting}
      on.click={await ship.make(:decide([Decision { message_id: message.id, choice: :wait }]))}
    >
      <span class="what">"Wait"</span>
      <span class="price"><b>"0 min"</b>" of calling"</span>
      <span class="outcome"><Icon name={icons.anchor}/>"Free in {ship.voyage.port}"</span>
    </button>
  </div>
}

view VersionChoice(message: Message, version: Version) {
  live is_chosen = message.is_scheduled_as(version)
  live outcome = outcome_of(ship.voyage, message, version, ship.today)
  live seconds = price_in_seconds(message.size(version), ship.voyage.price_rate())

  <button
    class="choice plain {version.name}"
    class.harmful={@outcome is :costs(_)}
    aria-pressed={@is_chosen}
    disabled={(@outcome is :blocked | :too_big) and not @is_chosen}
    on.click={
      if not @is_chosen {
        await ship.make(:decide(book(ship.voyage, [(message.id, version)], ship.today)))
      }
    }
  >
    <span class="what">
      "{words.version_name(version)} " <small>{words.size_of(message, version)}</small>
    </span>
    <span class="price"><b>{words.price(@seconds)}</b>" of calling"</span>
    <OutcomeNote outcome={@outcome}/>
  </button>
}

view OutcomeNote(outcome: Outcome) {
  match outcome {
    :fits => <span class="outcome safe"><Icon name={icons.check}/>"From spare data"</span>
    :blocked => <span class="outcome">
      <Icon name={icons.ban}/>"Fits if today’s other downloads wait"
    </span>
    :too_big => <span class="outcome"><Icon name={icons.ban}/>"Not enough data"</span>
    :costs(warning) => <span class="outcome">
      <Icon name={icons.triangle_alert}/>{words.cost(warning)}
    </span>
  }
}
