// Waiting messages that have come back, because there's data that would otherwise expire.
import icons { Icon }
import ../rules/advice { book }
import ../rules/passes { Pick }
import ../rules/proposal { picks_to_propose }
import ../rules/second_chance { Offer, days_of_notice }
import ../ship
import ../words
import ./planner { PlanButton }

// A longer list is folded to this many.
const max_unfolded = 5

// Under an expiry in the plan, however far off that is.
pub view OfferList(offers: List<Offer>) {
  var is_open = false

  <div class="offers">
    <small>"Back from waiting, to use it up:"</small>
    for offer in shown(offers, @is_open) key offer.pick.message.id {
      <button
        class="offer plain"
        aria-label="Schedule {describe(offer.pick)}"
        on.click={await schedule([offer])}
      >
        <span>{describe(offer.pick)}</span>
        <Icon name={icons.plus}/>
      </button>
    }
    if offers.size > max_unfolded {
      <div class="row">
        <FoldButton count={offers.size} is_open={edit @is_open}/>
        <button class="small" on.click={await schedule(offers)}>
          "Schedule all {offers.size}"
        </button>
      </div>
    }
  </div>
}

view FoldButton(count: Int, edit is_open: Bool) {
  <button class="small" aria-expanded={@is_open} on.click={@is_open = not @is_open}>
    if @is_open { "Show fewer" } else { "Show all {count}" }
  </button>
}

fn shown(offers: [Offer], is_open: Bool) -> List<Offer> {
  if is_open { offers } else { offers[..min(offers.size, max_unfolded)] }
}

// At the top of the page, once an expiry is near.
pub view ExpiryNotice() {
  var is_open = false

  live urgent = ship.offers.filter(offer => offer.is_urgent(ship.today))
  live voucher = ship.unused.first_where(it => it.last_day <= ship.today + days_of_notice)
  live can_propose = not picks_to_propose(ship.voyage, ship.today, []).is_empty()

  if @voucher is some(soonest) and (not @urgent.is_empty() or @can_propose) {
    <div class="notice panel expiry" role="status">
      <span class="emblem"><Icon name={icons.hourglass}/></span>
      <div class="names">
        <b>
          "{words.size(soonest.left)} of {soonest.name} is lost unless you use it {words.deadline(soonest.last_day, ship.today)}."
        </b>
        if @urgent.is_empty() {
          <small>
            "No waiting message fits in that alone, but one would with some data that lasts."
          </small>
        } else {
          <small>"Back from waiting: {listed(@urgent, @is_open)}."</small>
        }
      </div>
      if @urgent.size > max_unfolded {
        <FoldButton count={@urgent.size} is_open={edit @is_open}/>
      }
      if @urgent.is_empty() {
        <PlanButton class="primary"/>
      } else {
        <button class="primary" on.click={await schedule(@urgent)}>
          if @urgent.size == 1 { "Schedule it" } else { "Schedule them" }
        </button>
      }
    </div>
  }
}

fn listed(offers: [Offer], is_open: Bool) -> Text {
  var parts = shown(offers, is_open).map(offer => describe(offer.pick))
  if parts.size < offers.size { parts.push("and {offers.size - parts.size} more") }
  parts.join("; ")
}

fn describe(pick: Pick) -> Text {
  (message, version) = (pick.message, words.version_name(pick.version).lower_ascii())
  "{message.title} from {message.sender} ({version}, {words.size_of(message, pick.version)})"
}

fn schedule(offers: [Offer]) {
  picks = offers.map(offer => (offer.pick.message.id, offer.pick.version))
  await ship.make(:decide(book(ship.voyage, picks, ship.today)))
}
