// Finds the data that the plan would leave to expire.
import ./plan { Plan }
import ./units { Day }
import ./voyage { Voyage }
import ./wallet { Voucher }

// An expiry counts as near from this many days before it.
const days_of_notice = 2

pub fn is_near(last_day: Day, today: Day) -> Bool { last_day <= today + days_of_notice }

// The vouchers that would expire with data on them, soonest first. One that outlasts the voyage is
// left out until its date is near, since the next voyage may need it.
pub fn expiring_vouchers(voyage: Voyage, plan: Plan, today: Day) -> List<Voucher> {
  claim result == plan.left_over.vouchers.filter(voucher => {
    days_left = voucher.last_day - today
    voucher.left > 0 and days_left >= 0 and (voucher.last_day <= voyage.port_day or days_left <= 2)
  })

  horizon = max(voyage.port_day, today + days_of_notice)
  plan.left_over.vouchers.filter(
    voucher => voucher.left > 0 and today <= voucher.last_day <= horizon
  )
}

// The ones that the top of the page has to name, whether or not there's anything to offer.
pub fn expiring_soon(voyage: Voyage, plan: Plan, today: Day) -> List<Voucher> {
  claim every voucher: Voucher {
    is_soon = 0 <= voucher.last_day - today <= 2
    result.has(voucher) == (plan.left_over.vouchers.has(voucher) and voucher.left > 0 and is_soon)
  }

  claim every at in 1..result.size { result[at - 1].last_day <= result[at].last_day }

  expiring_vouchers(voyage, plan, today).filter(voucher => is_near(voucher.last_day, today))
}
