// The notice that names the data which is about to expire, whether or not any message is waiting.
import icons { Icon }
import ../rules/expiry { expiring_soon }
import ../rules/proposal { picks_to_propose }
import ../rules/second_chance { Offer }
import ../ship
import ../words
import ./offers { FoldButton, describe, is_long, schedule, shown }
import ./planner { PlanButton }

pub view ExpiryNotice() {
  var is_open = false

  live urgent = ship.offers.filter(offer => offer.is_urgent(ship.today))
  live vouchers = expiring_soon(ship.voyage, ship.plan, ship.today)
  live can_propose = not picks_to_propose(ship.voyage, ship.today, []).is_empty()

  if not @vouchers.is_empty() {
    <div class="notice panel expiry" role="status">
      <span class="emblem"><Icon name={icons.hourglass}/></span>
      <div class="names">
        for voucher in @vouchers {
          <b>
            "{words.size(voucher.left)} of {voucher.name} is lost unless you use it {words.deadline(voucher.last_day, ship.today)}."
          </b>
        }
        if not @urgent.is_empty() {
          <small>"Back from waiting: {listed(@urgent, @is_open)}."</small>
        } else if @can_propose {
          <small>
            "No waiting message fits in that alone, but one would with some data that lasts."
          </small>
        }
      </div>
      if is_long(@urgent) {
        <FoldButton count={@urgent.size} is_open={edit @is_open}/>
      }
      if not @urgent.is_empty() {
        <button class="primary" on.click={await schedule(@urgent)}>
          if @urgent.size == 1 { "Schedule it" } else { "Schedule them" }
        </button>
      } else if @can_propose {
        <PlanButton class="primary"/>
      }
    </div>
  }
}

fn listed(offers: [Offer], is_open: Bool) -> Text {
  var parts = shown(offers, is_open).map(offer => describe(offer.pick))
  if parts.size < offers.size { parts.push("and {offers.size - parts.size} more") }
  parts.join("; ")
}
