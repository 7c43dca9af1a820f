// Works out what he has to be told before a change: what it would cost the promised calls and the
// planned downloads, and whether it charges a voucher that has ended or gives back spent data.
import ./call { Call }
import ./change { Change }
import ./change_spec { vouchers_follow }
import ./message { Message }
import ./plan { Plan, reservations }
import ./refund { Refund, refund_of }
import ./units { Day }
import ./voyage { Voyage }
import ./wallet { Voucher, Wallet, held_on, is_fairly_spent }
import ./warning_spec {
  is_honest, is_warned_of, moves_missed_call, names_ended_payers, prices_missed_call,
  prices_moved_call,
}

// A call that would lose minutes, and how many it would have left.
pub data Cut { call: Call, lost: Int, left: Int }

// A voucher that has ended, and would pay for some of a call that's counted for this earlier day.
pub data Backdated { voucher: Voucher, day: Day }

// A stranded message is one that's scheduled, and would no longer have the data.
pub data Warning {
  cuts: List<Cut> = [],
  stranded: List<Message> = [],
  backdated: List<Backdated> = [],
  refund: Refund? = none,
}

pub fn Warning.is_empty(self) -> Bool {
  @cuts.is_empty() and @stranded.is_empty() and @backdated.is_empty() and @refund is none
}

// Says that a call is worse off, either in the data that's reserved for it or in the plan. Both
// count, because a download that was planned earlier takes the reserved data only when it's made.
pub spec fn is_worse_off(call: Call, before: Voyage, after: Voyage, today: Day) -> Bool {
  gets_less(call, reservations(before, today), reservations(after, today))
    or gets_less(call, Plan(before, today), Plan(after, today))
}

// Says that a call is short, and either misses more minutes than it did or has data for fewer.
// Those only differ if its length has been changed.
spec fn gets_less(call: Call, before: Plan, after: Plan) -> Bool {
  missing = after.missing_minutes(call.id)
  missing > before.missing_minutes(call.id)
    or (missing > 0 and call.minutes - missing < before.covered_minutes(call.id))
}

pub fn Warning.new(before: Voyage, after: Voyage, today: Day) -> Warning {
  claim is_warned_of(before, after, today, result)
  claim every cut in result.cuts {
    after.calls.has(cut.call)
      and not cut.call.is_made
      and is_worse_off(cut.call, before, after, today)
  }

  claim every cut in result.cuts { is_honest(cut, after, today) }

  (old_plan, new_plan) = (Plan(before, today), Plan(after, today))
  (old_reserve, new_reserve) = (reservations(before, today), reservations(after, today))
  cuts = after.promised_calls()
    .map(call => Cut {
      call,
      lost: max(
        minutes_lost(call, old_plan, new_plan),
        minutes_lost(call, old_reserve, new_reserve),
      ),
      left: call.minutes
        - max(new_plan.missing_minutes(call.id), new_reserve.missing_minutes(call.id)),
    })
    .filter(cut => cut.lost > 0)

  stranded = new_plan.stranded().filter(message => not old_plan.is_stranded(message.id))
  Warning { cuts, stranded }
}

// The whole warning for a change that takes the voyage from `before` to `after`.
pub fn Warning.of_change(change: Change, before: Voyage, after: Voyage, today: Day) -> Warning {
  proved require vouchers_follow(change, before, after.vouchers, today)
  claim is_warned_of(before, after, today, result)
  claim prices_missed_call(change, before, after, today, result)
  claim prices_moved_call(change, before, after, today, result)
  claim names_ended_payers(change, before, after, today, result)
  claim every cut in result.cuts { is_honest(cut, after, today) }

  // Nothing more is asked of any other change, or about a voucher that hasn't ended.
  claim (change is :make_call(made) and not made.is_on_wifi)
    or (change is :put_call(moved, _) and moves_missed_call(moved, before, today))
    or result == Warning(before, after, today)
  claim every it in result.backdated { it.day <= it.voucher.last_day < today }

  var warning = Warning(before, after, today)
  if missed_call_settled_by(change, before, today) is some(call) {
    warning.cuts = deepest_cuts(after.calls, warning.cuts + cuts_by(call, before, after, today))
  }

  if change is :make_call(made) and not made.is_on_wifi {
    warning.backdated = charged(Wallet(before.vouchers).vouchers, after.vouchers, made.day)
      .filter(voucher => voucher.last_day < today)
      .map(voucher => Backdated { voucher, day: made.day })
  }

  warning
}

// The missed call that a change charges, or moves to today or later, as it is afterward. It may
// hold another's data already, so that the change seems to cost nothing. And it's then no longer
// missed, so this is the last chance to ask.
fn missed_call_settled_by(change: Change, before: Voyage, today: Day) -> Call? {
  settled = match change {
    :put_call(moved, _) if moved.day >= today => moved
    :make_call(made) if not made.is_on_wifi => made.outcome()
    else => return none
  }

  if before.calls.any(it => it.id == settled.id and it.is_missed(today)) { settled } else { none }
}

// What the other calls lose in `after`, compared with `before` without this call.
pub fn cuts_by(call: Call, before: Voyage, after: Voyage, today: Day) -> List<Cut> {
  Warning(before.without_call(call.id), after, today).cuts.filter(cut => cut.call != call)
}

// The vouchers that paid for something. A payment leaves them in the wallet's order.
fn charged(before: [Voucher], after: [Voucher], day: Day) -> List<Voucher> {
  proved require is_fairly_spent(before, after, day)
  claim every payer in result { day <= payer.last_day }
  claim every voucher: Voucher {
    held_on(after, voucher) == held_on(before, voucher)
      or any payer in result { payer == Voucher { ..voucher, left: payer.left } }
  }

  var payers = List<Voucher>()
  for at, voucher in before {
    if after[at].left < voucher.left { payers.push(voucher) }
  }

  payers
}

fn deepest_cuts(calls: [Call], cuts: [Cut]) -> List<Cut> {
  proved require every cut in cuts { calls.has(cut.call) }
  claim result.is_empty() == cuts.is_empty()
  claim every cut in result { cuts.has(cut) }
  claim every cut in cuts { result.any(it => it.call == cut.call) }

  calls.filter_map(call => cuts.filter(cut => cut.call == call).max_by(cut => cut.lost))
}

// The whole warning for undoing the one change that led from `earlier` to `now`.
pub fn Warning.of_undo(now: Voyage, earlier: Voyage, today: Day) -> Warning {
  Warning { ..Warning(now, earlier, today), refund: refund_of(now, earlier) }
}

fn minutes_lost(call: Call, before: Plan, after: Plan) -> Int {
  // If the call has been shortened, the minutes that he gave up don't count as missing before.
  beyond_its_data = max(0, call.minutes - before.covered_minutes(call.id))
  after.missing_minutes(call.id) - min(before.missing_minutes(call.id), beyond_its_data)
}
