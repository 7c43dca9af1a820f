// Waiting messages that have come back, because there's data that would otherwise expire.
import icons { Icon }
import ../rules/advice { book }
import ../rules/passes { Pick }
import ../rules/proposal { picks_to_propose }
import ../rules/second_chance { Offer, expiring_soon }
import ../ship
import ../words
import ./planner { PlanButton }

// A longer list is folded to this many.
const max_unfolded = 5

// Under an expiry in the plan, however far off that is.
pub view OfferList(offers: List<Offer>) {
  var is_open = false

  <div class="offers">
    <small>"Back from waiting, to use it up:"</small>
    for offer in shown(offers, @is_open) key offer.pick.message.id {
      <button
        class="offer plain"
        aria-label="Schedule {describe(offer.pick)}"
        on.click={await schedule([offer])}
      >
        <span>{describe(offer.pick)}</span>
        <Icon name={icons.plus}/>
      </button>
    }
    if offers.size > max_unfolded {
      <div class="row">
        <FoldButton count={offers.size} is_open={edit @is_open}/>
        <button class="small" on.click={await schedule(offers)}>
          "Schedule all {offers.size}"
        </button>
      </div>
    }
  </div>
}

view FoldButton(count: Int, edit is_open: Bool) {
  <button class="small" aria-expanded={@is_open} on.click={@is_open = not @is_open}>
    if @is_open { "Show fewer" } else { "Show all {count}" }
  </button>
}

fn shown(offers: [Offer], is_open: Bool) -> List<Offer> {
  if is_open { offers } else { offers[..min(offers.size, max_unfolded)] }
}

// At the top of the page, once an expiry is near.
pub view ExpiryNotice() {
  var is_open = false

  live urgent = ship.offers.filter(offer => offer.is_urgent(ship.today))
  live vouchers = expiring_soon(ship.voyage, ship.plan, ship.today)
  live can_propose = not picks_to_propose(ship.voyage, ship.today, []).is_empty()

  if not @vouchers.is_empty() {
    <div class="notice panel expiry" role="status">
      <span class="emblem"><Icon name={icons.hourglass}/></span>
      <div class="names">
        for voucher in @vouchers {
          <b>
            "{words.size(voucher.left)} of {voucher.name} is lost unless you use it {words.deadline(voucher.last_day, ship.today)}."
          </b>
        }
        if not @urgent.is_empty() {
          <small>"Back from waiting: {listed(@urgent, @is_open)}."</small>
        } else if @can_propose {
          <small>
            "No waiting message fits in that alone, but one would with some data that lasts."
          </small>
        }
      </div>
      if @urgent.size > max_unfolded {
        <FoldButton count={@urgent.size} is_open={edit @is_open}/>
      }
      if not @urgent.is_empty() {
        <button class="primary" on.click={await schedule(@urgent)}>
          if @urgent.size == 1 { "Schedule it" } else { "Schedule them" }
        </button>
      } else if @can_propose {
        <PlanButton class="primary"/>
      }
    </div>
  }
}

fn listed(offers: [Offer], is_open: Bool) -> Text {
  var parts = shown(offers, is_open).map(offer => describe(offer.pick))
  if parts.size < offers.size { parts.push("and {offers.size - parts.size} more") }
  parts.join("; ")
}

fn describe(pick: Pick) -> Text {
  (message, version) = (pick.message, words.version_name(pick.version).lower_ascii())
  "{message.title} from {message.sender} ({version}, {words.size_of(message, pick.version)})"
}

fn schedule(offers: [Offer]) {
  picks = offers.map(offer => (offer.pick.message.id, offer.pick.version))
  await ship.make(:decide(book(ship.voyage, picks, ship.today)))
}
