// The words in which the planner's claims are written.
import ./plan { Need, Step }
import ./units { Day }
import ./voyage { Voyage }
import ./wallet { Voucher, drawn_from, drawn_lasting, held_on, lasting }

// Says that a need is one of the voyage's, with the day and the size that he chose for it.
pub spec fn is_as_listed(need: Need, voyage: Voyage, today: Day) -> Bool {
  match need.purpose {
    :download(message, version) => voyage.messages.has(message)
      and message.status is :scheduled(chosen, day)
      and (version, need.day) == (chosen, max(day, today))
      and (need.pieces, need.piece_size) == (1, message.size(chosen))
    :call(call) => voyage.calls.has(call)
      and not call.is_made
      and need.day == max(call.day, today)
      and (need.pieces, need.piece_size) == (call.minutes, voyage.rates.of(call.kind))
  }
}

pub spec fn is_in_order(steps: [Step]) -> Bool {
  every later in 0..steps.size {
    every earlier in 0..later { steps[earlier].need.day <= steps[later].need.day }
  }
}

pub spec fn needed_from(needs: [Need], date: Day) -> Int {
  needs.sum(need => if need.day >= date { need.pieces * need.piece_size } else { 0 })
}

// The data that the plan uses from this date onward.
pub spec fn paid_from(steps: [Step], date: Day) -> Int {
  steps.sum(step => if step.need.day >= date { step.covered * step.need.piece_size } else { 0 })
}

// Says that the vouchers paid for just what's covered, and that none of them had expired.
pub spec fn is_paid_in_time(step: Step) -> Bool {
  step.paid() == step.covered * step.need.piece_size
    and every draw in step.draws { step.need.day <= draw.last_day }
}

spec fn drawn_by(steps: [Step], voucher: Voucher) -> Int {
  steps.sum(step => drawn_from(step.draws, voucher))
}

// Says that what's left over on each voucher is what it held, less the draws that name it.
pub spec fn is_true_to(steps: [Step], vouchers: [Voucher], left_over: [Voucher]) -> Bool {
  every voucher: Voucher {
    held_on(left_over, voucher) == held_on(vouchers, voucher) - drawn_by(steps, voucher)
  }
}

// Says that a step only draws on a voucher once each valid one that expires sooner is used up.
pub spec fn uses_soonest_first(steps: [Step], vouchers: [Voucher]) -> Bool {
  every at in 0..steps.size {
    every draw in steps[at].draws {
      every sooner: Voucher {
        if steps[at].need.day <= sooner.last_day < draw.last_day {
          drawn_by(steps[..=at], sooner) == held_on(vouchers, sooner)
        }
      }
    }
  }
}

// Says that a step is only short if what's then on hand wouldn't pay for one more piece.
pub spec fn covers_all_it_can(steps: [Step], vouchers: [Voucher]) -> Bool {
  every at in 0..steps.size {
    need = steps[at].need
    on_hand =
      lasting(vouchers, need.day) - steps[..=at].sum(it => drawn_lasting(it.draws, need.day))
    steps[at].covered == need.pieces or on_hand < need.piece_size
  }
}

pub proof fn soonest_first_extends(
  steps: [Step],
  step: Step,
  vouchers: [Voucher],
  left: [Voucher],
) {
  require uses_soonest_first(steps, vouchers), is_true_to(steps + [step], vouchers, left)
  require every draw in step.draws {
    every other in left {
      if step.need.day <= other.last_day < draw.last_day { other.left == 0 }
    }
  }

  claim uses_soonest_first(steps + [step], vouchers)

  prove every at in 0..steps.size { (steps + [step])[..=at] == steps[..=at] }
  prove (steps + [step])[..=steps.size] == steps + [step]
  prove every draw in step.draws {
    every sooner: Voucher {
      if step.need.day <= sooner.last_day < draw.last_day { held_on(left, sooner) == 0 }
    }
  }
}

pub proof fn whole_steps_pay_their_needs(steps: [Step]) {
  claim if steps.all(step => step.missing() == 0) {
    every date: Day {
      needed_from(steps.map(step => step.need), date) == paid_from(steps, date)
    }
  }
}
