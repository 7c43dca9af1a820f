// What a warning has to say, before a change goes through.
import ./call { Call }
import ./change { Change }
import ./plan { Plan, reservations }
import ./units { Day }
import ./voyage { Voyage }
import ./wallet { Voucher, held_on }
import ./warning { Cut, Warning, is_worse_off }

// Says that the warning names each call that's worse off. And if the calls could all be made, and
// it has no cut, then they still can. That part owes nothing to the planner.
pub spec fn is_warned_of(before: Voyage, after: Voyage, today: Day, warning: Warning) -> Bool {
  (every call in after.calls {
    if not call.is_made and is_worse_off(call, before, after, today) {
      warning.cuts.any(cut => cut.call == call)
    }
  })
    and if warning.cuts.is_empty() and before.can_keep_promises(today) {
      after.can_keep_promises(today)
    }
}

// He's never told that a call keeps a minute that it loses, or that there may be no data for.
pub spec fn is_honest(cut: Cut, after: Voyage, today: Day) -> Bool {
  gone = cut.call.minutes - cut.left
  0 < cut.lost <= gone
    and Plan(after, today).missing_minutes(cut.call.id) <= gone
    and reservations(after, today).missing_minutes(cut.call.id) <= gone
}

// Says that if the vouchers pay for a missed call, he's warned as if it had held no data till now.
pub spec fn prices_missed_call(
  change: Change,
  before: Voyage,
  after: Voyage,
  today: Day,
  warning: Warning,
) -> Bool {
  :make_call(made) = change else return true
  is_missed = before.calls.any(it => it.id == made.seen.id and not it.is_made and it.day < today)
  if is_missed and not made.is_on_wifi {
    is_warned_of(before.without_call(made.seen.id), after, today, warning)
  } else {
    true
  }
}

pub spec fn moves_missed_call(moved: Call, before: Voyage, today: Day) -> Bool {
  today <= moved.day
    and before.calls.any(it => it.id == moved.id and not it.is_made and it.day < today)
}

// Says that if a missed call is moved to today or later, the warning names each other call that's
// worse off than with it removed.
pub spec fn prices_moved_call(
  change: Change,
  before: Voyage,
  after: Voyage,
  today: Day,
  warning: Warning,
) -> Bool {
  :put_call(moved, _) = change else return true
  if not moves_missed_call(moved, before, today) { return true }
  every call in after.calls {
    if call.id != moved.id
        and not call.is_made
        and is_worse_off(call, before.without_call(moved.id), after, today) {
      warning.cuts.any(cut => cut.call == call)
    }
  }
}

// Says that a call takes nothing from a voucher that has ended, unless the warning has that voucher
// and the call's day.
pub spec fn names_ended_payers(
  change: Change,
  before: Voyage,
  after: Voyage,
  today: Day,
  warning: Warning,
) -> Bool {
  :make_call(made) = change else return true
  every voucher: Voucher {
    if voucher.last_day < today
        and held_on(after.vouchers, voucher) < held_on(before.vouchers, voucher) {
      any it in warning.backdated {
        it.day == made.day and it.voucher == Voucher { ..voucher, left: it.voucher.left }
      }
    }
  }
}
