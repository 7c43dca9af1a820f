// Adds up what the data is for.
import ./plan { Plan, Step }
import ./units { Day }
import ./wallet { Voucher }

// What the plan leaves over is spare, and is either `expiring` or `lasting`.
pub data Split { calls: Int, downloads: Int, expiring: Int, lasting: Int }

pub fn Split.total(self) -> Int { @calls + @downloads + @expiring + @lasting }

// What the plan does with one voucher. `unused` is the list of those that would expire.
pub fn split_of_voucher(id: Int, plan: Plan, unused: [Voucher]) -> Split {
  expiring = left_on(unused, id)
  Split {
    calls: plan.steps.filter(is_for_call).sum(step => drawn_from(step, id)),
    downloads: plan.steps.filter(step => not is_for_call(step)).sum(step => drawn_from(step, id)),
    expiring,
    lasting: left_on(plan.left_over.vouchers, id) - expiring,
  }
}

// The data that will be on hand at the start of a day.
pub fn split_on(day: Day, plan: Plan, unused: [Voucher]) -> Split {
  ahead = plan.steps.filter(step => step.need.day >= day)
  expiring = unused.sum(voucher => voucher.usable_on(day))
  Split {
    calls: ahead.filter(is_for_call).sum(step => step.paid()),
    downloads: ahead.filter(step => not is_for_call(step)).sum(step => step.paid()),
    expiring,
    lasting: plan.left_over.usable_on(day) - expiring,
  }
}

fn is_for_call(step: Step) -> Bool { step.need.purpose is :call(_) }

fn drawn_from(step: Step, voucher_id: Int) -> Int {
  step.draws.filter(draw => draw.voucher_id == voucher_id).sum(draw => draw.amount)
}

fn left_on(vouchers: [Voucher], id: Int) -> Int {
  vouchers.filter(voucher => voucher.id == id).sum(voucher => voucher.left)
}
