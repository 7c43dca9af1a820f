// Waiting messages that have come back, because there's data that would otherwise expire.
import icons { Icon }
import ../rules/advice { book }
import ../rules/passes { Pick }
import ../rules/second_chance { Offer }
import ../ship
import ../words

// Under an expiry in the plan, however far off that is.
pub view OfferList(offers: List<Offer>) {
  <div class="offers">
    <small>"Back from waiting, to use it up:"</small>
    for offer in offers key offer.pick.message.id {
      <button
        class="offer plain"
        aria-label="Schedule {describe(offer.pick)}"
        on.click={await schedule([offer])}
      >
        <span>{describe(offer.pick)}</span>
        <Icon name={icons.plus}/>
      </button>
    }
  </div>
}

// At the top of the page, once an expiry is near.
pub view ExpiryNotice() {
  live urgent = ship.offers.filter(offer => offer.is_urgent(ship.today))
  live voucher = ship.unused.first()

  if not @urgent.is_empty() and @voucher is some(soonest) {
    <div class="notice panel expiry" role="status">
      <span class="emblem"><Icon name={icons.hourglass}/></span>
      <div class="names">
        <b>
          "{words.size(soonest.left)} of {soonest.name} is lost unless you use it {words.deadline(soonest.last_day, ship.today)}."
        </b>
        <small>"Back from waiting: {@urgent.map(offer => describe(offer.pick)).join("; ")}."</small>
      </div>
      <button class="primary" on.click={await schedule(@urgent)}>
        if @urgent.size == 1 { "Schedule it" } else { "Schedule them" }
      </button>
    </div>
  }
}

fn describe(pick: Pick) -> Text {
  "{pick.message.title} ({words.version_name(pick.version).lower_ascii()}, {words.size(pick.size())})"
}

fn schedule(offers: [Offer]) {
  picks = offers.map(offer => (offer.pick.message.id, offer.pick.version))
  await ship.make(:decide(book(ship.voyage, picks, ship.today)))
}
