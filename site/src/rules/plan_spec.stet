// The words in which the planner's claims are written.
import ./plan { Need, Step }
import ./units { Day }
import ./voyage { Voyage }
import ./wallet {
  Voucher, are_drawn, drawn_from, drawn_valid_on, held_on, is_taken_soonest_first, valid_on,
}

// Says that a need is one of the voyage's, with the day and the size that he chose for it.
pub spec fn is_as_listed(need: Need, voyage: Voyage, today: Day) -> Bool {
  match need.purpose {
    :download(message, version) => voyage.messages.has(message)
      and message.status is :scheduled(chosen, day)
      and (version, need.day) == (chosen, max(day, today))
      and (need.pieces, need.piece_size) == (1, message.size(chosen))
    :call(call) => voyage.calls.has(call)
      and not call.is_made
      and need.day == max(call.day, today)
      and (need.pieces, need.piece_size) == (call.minutes, voyage.rates.of(call.kind))
  }
}

pub spec fn is_in_order(steps: [Step]) -> Bool {
  every later in 0..steps.size {
    every earlier in 0..later { steps[earlier].need.day <= steps[later].need.day }
  }
}

// Says that the calls are paid for in the order of the days for which they were promised, even once
// those days have passed.
pub spec fn calls_take_turns(steps: [Step]) -> Bool {
  every later in 0..steps.size {
    every earlier in 0..later {
      if steps[earlier].need.purpose is :call(first)
          and steps[later].need.purpose is :call(second) {
        first.day <= second.day
      }
    }
  }
}

pub spec fn needed_from(needs: [Need], date: Day) -> Int {
  needs.sum(need => if need.day >= date { need.pieces * need.piece_size } else { 0 })
}

// Says that some choice of vouchers would pay for every need in full. By Hall's theorem, that's so
// just when what's needed from each date onward fits in the vouchers that last until then.
pub spec fn could_pay(vouchers: [Voucher], needs: [Need]) -> Bool {
  every date: Day { needed_from(needs, date) <= valid_on(vouchers, date) }
}

// The data that the plan uses from this date onward.
pub spec fn paid_from(steps: [Step], date: Day) -> Int {
  steps.sum(step => if step.need.day >= date { step.covered * step.need.piece_size } else { 0 })
}

// Says that the vouchers paid for just what's covered, and that none of them had expired.
pub spec fn is_paid_in_time(step: Step) -> Bool {
  step.paid() == step.covered * step.need.piece_size
    and every draw in step.draws { step.need.day <= draw.last_day }
}

spec fn drawn_by(steps: [Step], voucher: Voucher) -> Int {
  steps.sum(step => drawn_from(step.draws, voucher))
}

// Says that what's left over on each voucher is what it held, less the draws that name it.
spec fn is_true_to(steps: [Step], vouchers: [Voucher], left_over: [Voucher]) -> Bool {
  (every voucher: Voucher {
    held_on(left_over, voucher) == held_on(vouchers, voucher) - drawn_by(steps, voucher)
  })
    and every date: Day {
      valid_on(left_over, date) == on_hand_after(steps, vouchers, date)
    }
}

spec fn on_hand_after(steps: [Step], vouchers: [Voucher], date: Day) -> Int {
  valid_on(vouchers, date) - steps.sum(step => drawn_valid_on(step.draws, date))
}

// Says that a step only draws on a voucher once each valid one that expires sooner is used up.
spec fn uses_soonest_first(steps: [Step], vouchers: [Voucher]) -> Bool {
  every at in 0..steps.size {
    every draw in steps[at].draws {
      every sooner: Voucher {
        if steps[at].need.day <= sooner.last_day < draw.last_day {
          drawn_by(steps[..=at], sooner) == held_on(vouchers, sooner)
        }
      }
    }
  }
}

// Says that a step is only short if what's then on hand wouldn't pay for one more piece.
spec fn covers_all_it_can(steps: [Step], vouchers: [Voucher]) -> Bool {
  every at in 0..steps.size {
    need = steps[at].need
    steps[at].covered == need.pieces
      or on_hand_after(steps[..=at], vouchers, need.day) < need.piece_size
  }
}

// Says that these steps spend the vouchers by the rules, and leave just `left_over`.
pub spec fn is_sound(steps: [Step], vouchers: [Voucher], left_over: [Voucher]) -> Bool {
  opaque

  is_true_to(steps, vouchers, left_over)
    and uses_soonest_first(steps, vouchers)
    and covers_all_it_can(steps, vouchers)
}

// Says that one step took the vouchers from `before` to `after`, and covered all that it could.
pub spec fn is_payment(step: Step, before: [Voucher], after: [Voucher]) -> Bool {
  opaque

  need = step.need
  is_taken_soonest_first(before, after, step.covered * need.piece_size, need.day)
    and are_drawn(step.draws, before, after, need.day)
    and (step.covered == need.pieces or valid_on(after, need.day) < need.piece_size)
}

pub proof fn a_payment_keeps_it_sound(
  steps: [Step],
  step: Step,
  vouchers: [Voucher],
  before: [Voucher],
  after: [Voucher],
) {
  require is_sound(steps, vouchers, before), is_payment(step, before, after)
  claim is_sound(steps + [step], vouchers, after)

  prove every at in 0..steps.size { (steps + [step])[..=at] == steps[..=at] }
  prove every draw in step.draws {
    every sooner: Voucher {
      if step.need.day <= sooner.last_day < draw.last_day { held_on(after, sooner) == 0 }
    }
  }
}

// Paying for the earliest need, with the vouchers that expire soonest, leaves enough for the rest.
pub proof fn paying_first_spoils_nothing(
  needs: [Need],
  step: Step,
  before: [Voucher],
  after: [Voucher],
) {
  require needs.size > 0, needs[0] == step.need, is_payment(step, before, after)
  require every need in needs { step.need.day <= need.day }
  claim if could_pay(before, needs) { step.missing() == 0 and could_pay(after, needs[1..]) }

  if could_pay(before, needs) {
    // The first need fits in what's on hand, so it's paid in full.
    prove step.need.pieces * step.need.piece_size <= valid_on(before, step.need.day)

    // If a later date's data was touched, then all that's left lasts until that date, and the rest
    // of the needs fit in that.
    prove every date: Day {
      needed_from(needs[1..], date) <= needed_from(needs[1..], step.need.day)
    }
  }
}

pub proof fn whole_steps_pay_their_needs(steps: [Step]) {
  claim if steps.all(step => step.missing() == 0) {
    every date: Day {
      needed_from(steps.map(step => step.need), date) == paid_from(steps, date)
    }
  }
}
