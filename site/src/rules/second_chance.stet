// Brings waiting messages back when there's data that would otherwise expire.
import ./expiry { expiring_vouchers, is_near }
import ./passes { Budget, Pick, pick_in_passes }
import ./passes_spec { fills }
import ./plan { Plan }
import ./units { Day }
import ./voyage { Voyage }
import ./wallet { Voucher }

// A waiting message, and the last day on which the expiring data could pay for it.
pub data Offer { pick: Pick, deadline: Day }

pub fn Offer.is_urgent(self, today: Day) -> Bool { is_near(@deadline, today) }

pub fn offers(voyage: Voyage, plan: Plan, today: Day) -> List<Offer> {
  spec budget = expiring_vouchers(voyage, plan, today).sum(voucher => voucher.left)
  spec waiting = voyage.messages.filter(it => it.status == :waiting)
  claim fills(result.map(offer => offer.pick), waiting, budget)

  // Each is offered under the date of a voucher that's expiring.
  claim every offer in result {
    any voucher in expiring_vouchers(voyage, plan, today) { voucher.last_day == offer.deadline }
  }

  expiring = expiring_vouchers(voyage, plan, today)
  room = Budget { expiring: expiring.sum(voucher => voucher.left) }
  picks = pick_in_passes(voyage, voyage.waiting_messages(), room)

  var claimed = 0, found = List<Offer>()
  for at, pick in picks {
    invariant found.map(offer => offer.pick) == picks[..at]

    found.push(Offer { pick, deadline: first_day_of_loss(expiring, claimed) })
    claimed += pick.size()
  }

  found
}

// The date of the first voucher that still has data, once `claimed` has been taken from them.
fn first_day_of_loss(expiring: [Voucher], claimed: Int) -> Day {
  var so_far = 0
  for voucher in expiring {
    so_far += voucher.left
    if so_far > claimed { return voucher.last_day }
  }

  panic("the picks fit in the expiring data")
}
