// Lays a plan out by day.
import ./expiry { expiring_vouchers }
import ./plan { Plan, Step }
import ./units { Day }
import ./voyage { Voyage }
import ./wallet { Voucher }

// `expiring` has the vouchers that end on this day, with what would be left on them.
pub data AgendaDay { key day: Day, steps: List<Step>, expiring: List<Voucher> }

// Today, the day in port, and each day between or after on which something happens.
pub fn agenda(voyage: Voyage, plan: Plan, today: Day) -> List<AgendaDay> {
  claim every step in plan.steps {
    any entry in result { entry.day == step.need.day and entry.steps.has(step) }
  }

  // Each day comes once, in order, and has only its own steps.
  claim every at in 1..result.size { result[at - 1].day < result[at].day }
  claim every entry in result {
    entry.steps == plan.steps.filter(step => step.need.day == entry.day)
  }

  // Each expiry has a day, for its offers to show under.
  claim every voucher in expiring_vouchers(voyage, plan, today) {
    any entry in result {
      entry.day == voucher.last_day and entry.expiring.has(voucher)
    }
  }

  expiring = expiring_vouchers(voyage, plan, today)
  landmarks = expiring.map(voucher => voucher.last_day) + [today, max(today, voyage.port_day)]
  days = Set.of(plan.steps.map(step => step.need.day) + landmarks).keys().sorted()
  prove every step in plan.steps { days.has(step.need.day) }
  prove every voucher in expiring { days.has(voucher.last_day) }

  days.map(day => AgendaDay {
    day,
    steps: plan.steps.filter(step => step.need.day == day),
    expiring: expiring.filter(voucher => voucher.last_day == day),
  })
}
