// Adds up what the data is for.
import ./plan { Plan, Step }
import ./units { Day }
import ./wallet { Voucher }

// What the plan leaves over is spare, and either would expire or lasts past port.
pub data Split { calls: Int, downloads: Int, expiring: Int, spare_past_port: Int }

pub fn Split.total(self) -> Int { @calls + @downloads + @expiring + @spare_past_port }

// What the plan does with one voucher. `expiring` has those that would expire with data on them.
pub fn split_of_voucher(id: Int, plan: Plan, expiring: [Voucher]) -> Split {
  would_expire = left_on(expiring, id)
  Split {
    calls: plan.steps.filter(is_for_call).sum(step => drawn_from(step, id)),
    downloads: plan.steps.filter(step => not is_for_call(step)).sum(step => drawn_from(step, id)),
    expiring: would_expire,
    spare_past_port: left_on(plan.left_over.vouchers, id) - would_expire,
  }
}

// The data that will be on hand at the start of a day.
pub fn split_on(day: Day, plan: Plan, expiring: [Voucher]) -> Split {
  ahead = plan.steps.filter(step => step.need.day >= day)
  would_expire = expiring.sum(voucher => voucher.usable_on(day))
  Split {
    calls: ahead.filter(is_for_call).sum(step => step.paid()),
    downloads: ahead.filter(step => not is_for_call(step)).sum(step => step.paid()),
    expiring: would_expire,
    spare_past_port: plan.left_over.usable_on(day) - would_expire,
  }
}

fn is_for_call(step: Step) -> Bool { step.need.purpose is :call(_) }

fn drawn_from(step: Step, voucher_id: Int) -> Int {
  step.draws.filter(draw => draw.voucher_id == voucher_id).sum(draw => draw.amount)
}

fn left_on(vouchers: [Voucher], id: Int) -> Int {
  vouchers.filter(voucher => voucher.id == id).sum(voucher => voucher.left)
}
