// Waiting messages that have come back, because there's data that would otherwise expire.
import icons { Icon }
import ../rules/advice { book }
import ../rules/passes { Pick }
import ../rules/second_chance { Offer }
import ../ship
import ../words

// A longer list is folded to this many.
const max_unfolded = 5

// Under an expiry in the plan, however far off that is.
pub view OfferList(offers: List<Offer>) {
  var is_open = false

  <div class="offers">
    <small>"Back from waiting, to use it up:"</small>
    for offer in shown(offers, @is_open) key offer.pick.message.id {
      <button
        class="offer plain"
        aria-label="Schedule {describe(offer.pick)}"
        on.click={await schedule([offer])}
      >
        <span>{describe(offer.pick)}</span>
        <Icon name={icons.plus}/>
      </button>
    }
    if is_long(offers) {
      <div class="row">
        <FoldButton count={offers.size} is_open={edit @is_open}/>
        <button class="small" on.click={await schedule(offers)}>
          "Schedule all {offers.size}"
        </button>
      </div>
    }
  </div>
}

pub view FoldButton(count: Int, edit is_open: Bool) {
  <button class="small" aria-expanded={@is_open} on.click={@is_open = not @is_open}>
    if @is_open { "Show fewer" } else { "Show all {count}" }
  </button>
}

pub fn is_long(offers: [Offer]) -> Bool { offers.size > max_unfolded }

pub fn shown(offers: [Offer], is_open: Bool) -> List<Offer> {
  if is_open { offers } else { offers[..min(offers.size, max_unfolded)] }
}

pub fn describe(pick: Pick) -> Text {
  (message, version) = (pick.message, words.version_name(pick.version).lower_ascii())
  "{message.title} from {message.sender} ({version}, {words.size_of(message, pick.version)})"
}

pub fn schedule(offers: [Offer]) {
  picks = offers.map(offer => (offer.pick.message.id, offer.pick.version))
  await ship.make(:decide(book(ship.voyage, picks, ship.today)))
}
