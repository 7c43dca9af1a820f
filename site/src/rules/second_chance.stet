// Brings waiting messages back when there's data that would otherwise expire.
import ./passes { Budget, Pick, pick_in_passes }
import ./passes_spec { fills }
import ./plan { Plan }
import ./units { Day }
import ./voyage { Voyage }
import ./wallet { Voucher }

// An expiry counts as near from this many days before it.
const days_of_notice = 2

// A waiting message, and the last day on which the expiring data could pay for it.
pub data Offer { pick: Pick, deadline: Day }

pub fn Offer.is_urgent(self, today: Day) -> Bool { @deadline <= today + days_of_notice }

// The vouchers that would expire with data on them, soonest first. One that outlasts the voyage is
// left out until its date is near, since the next voyage may need it.
pub fn expiring_vouchers(voyage: Voyage, plan: Plan, today: Day) -> List<Voucher> {
  claim result == plan.left_over.vouchers.filter(voucher => {
    days_left = voucher.last_day - today
    voucher.left > 0 and days_left >= 0 and (voucher.last_day <= voyage.port_day or days_left <= 2)
  })

  horizon = max(voyage.port_day, today + days_of_notice)
  plan.left_over.vouchers.filter(
    voucher => voucher.left > 0 and today <= voucher.last_day <= horizon
  )
}

// The ones that the top of the page has to name, whether or not there's anything to offer.
pub fn expiring_soon(voyage: Voyage, plan: Plan, today: Day) -> List<Voucher> {
  claim every voucher: Voucher {
    is_near = 0 <= voucher.last_day - today <= 2
    result.has(voucher) == (plan.left_over.vouchers.has(voucher) and voucher.left > 0 and is_near)
  }

  claim every at in 1..result.size { result[at - 1].last_day <= result[at].last_day }

  expiring_vouchers(voyage, plan, today)
    .filter(voucher => voucher.last_day <= today + days_of_notice)
}

pub fn offers(voyage: Voyage, plan: Plan, today: Day) -> List<Offer> {
  spec budget = expiring_vouchers(voyage, plan, today).sum(voucher => voucher.left)
  spec waiting = voyage.messages.filter(it => it.status == :waiting)
  claim fills(result.map(offer => offer.pick), waiting, budget)

  // Each is offered under the date of a voucher that's expiring.
  claim every offer in result {
    any voucher in expiring_vouchers(voyage, plan, today) { voucher.last_day == offer.deadline }
  }

  expiring = expiring_vouchers(voyage, plan, today)
  room = Budget { expiring: expiring.sum(voucher => voucher.left) }
  picks = pick_in_passes(voyage, voyage.waiting_messages(), room)

  var claimed = 0, found = List<Offer>()
  for at, pick in picks {
    invariant found.map(offer => offer.pick) == picks[..at]

    found.push(Offer { pick, deadline: first_day_of_loss(expiring, claimed) })
    claimed += pick.size()
  }

  found
}

// The date of the first voucher that still has data, once `claimed` has been taken from them.
fn first_day_of_loss(expiring: [Voucher], claimed: Int) -> Day {
  var so_far = 0
  for voucher in expiring {
    so_far += voucher.left
    if so_far > claimed { return voucher.last_day }
  }

  panic("the picks fit in the expiring data")
}
