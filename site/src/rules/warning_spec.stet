// What a warning has to say, before a change goes through.
import ./call { Call }
import ./change { Change, apply }
import ./change_spec { cost_of, has_distinct_ids, is_charged, is_owed, messages_follow }
import ./download { Download, Downloads }
import ./message { Message }
import ./plan { Plan, reservations }
import ./units { Day }
import ./voyage { Voyage }
import ./wallet { Voucher, Wallet, held_on, is_fairly_spent, lasting }
import ./warning { Cut, Refund, Warning, is_worse_off, refund_of }

// Says that the warning names each call that's worse off. And if the calls could all be made, and
// it has no cut, then they still can. That part owes nothing to the planner.
pub spec fn is_warned_of(before: Voyage, after: Voyage, today: Day, warning: Warning) -> Bool {
  (every call in after.calls {
    if not call.is_made and is_worse_off(call, before, after, today) {
      warning.cuts.any(cut => cut.call == call)
    }
  })
    and if warning.cuts.is_empty() and before.can_keep_promises(today) {
      after.can_keep_promises(today)
    }
}

// He's never told that a call keeps a minute that it loses, or that there may be no data for.
pub spec fn is_honest(cut: Cut, after: Voyage, today: Day) -> Bool {
  gone = cut.call.minutes - cut.left
  0 < cut.lost <= gone
    and Plan(after, today).missing_minutes(cut.call.id) <= gone
    and reservations(after, today).missing_minutes(cut.call.id) <= gone
}

// Says that if the vouchers pay for a missed call, he's warned as if it had held no data till now.
pub spec fn prices_missed_call(
  change: Change,
  before: Voyage,
  after: Voyage,
  today: Day,
  warning: Warning,
) -> Bool {
  :make_call(made) = change else return true
  is_missed = before.calls.any(it => it.id == made.seen.id and not it.is_made and it.day < today)
  if is_missed and not made.is_on_wifi {
    is_warned_of(before.without_call(made.seen.id), after, today, warning)
  } else {
    true
  }
}

pub spec fn moves_missed_call(moved: Call, before: Voyage, today: Day) -> Bool {
  today <= moved.day
    and before.calls.any(it => it.id == moved.id and not it.is_made and it.day < today)
}

// Says that if a missed call is moved to today or later, the warning names each other call that's
// worse off than with it removed.
pub spec fn prices_moved_call(
  change: Change,
  before: Voyage,
  after: Voyage,
  today: Day,
  warning: Warning,
) -> Bool {
  :put_call(moved, _) = change else return true
  if not moves_missed_call(moved, before, today) { return true }
  every call in after.calls {
    if call.id != moved.id
        and not call.is_made
        and is_worse_off(call, before.without_call(moved.id), after, today) {
      warning.cuts.any(cut => cut.call == call)
    }
  }
}

// Says that a call takes nothing from a voucher that has ended, unless the warning has that voucher
// and the call's day.
pub spec fn names_ended_payers(
  change: Change,
  before: Voyage,
  after: Voyage,
  today: Day,
  warning: Warning,
) -> Bool {
  :make_call(made) = change else return true
  every voucher: Voucher {
    if voucher.last_day < today
        and held_on(after.vouchers, voucher) < held_on(before.vouchers, voucher) {
      any it in warning.backdated {
        it.day == made.day and it.voucher == Voucher { ..voucher, left: it.voucher.left }
      }
    }
  }
}

// Says that a refund has the messages or the call that a change paid for, and what that cost. It's
// none for any other change.
spec fn is_refund_of(refund: Refund?, change: Change, earlier: Voyage) -> Bool {
  match change {
    :download(downloads) => refund is some(it)
      and it.purchase is :downloads(messages)
      and it.amount == cost_of(downloads, earlier.messages)
      and (if downloads.size == 1 and has_distinct_ids(earlier.messages) { messages.size == 1 })
      and (every download in downloads { messages.any(message => is_named(message, download)) })
      and every message in messages { downloads.any(download => is_named(message, download)) }
    :make_call(made) if not made.is_on_wifi => refund is some(it)
      and it.purchase is :call(call)
      and (call.id, it.amount) == (made.seen.id, made.minutes * made.rate)
    else => refund is none
  }
}

spec fn is_named(message: Message, download: Download) -> Bool {
  message.id == download.seen.id and message.title == download.seen.title
}

pub proof fn undo_asks_about_each_charge(earlier: Voyage, change: Change, day: Day) {
  claim if apply(earlier, change, day) returns now {
    is_refund_of(refund_of(now, earlier), change, earlier)
  }

  if apply(earlier, change, day) returns now {
    prove every amount: Int {
      every date: Day {
        if is_charged(earlier.vouchers, now.vouchers, amount, date) {
          total(now.vouchers) == total(earlier.vouchers) - amount
        }
      }
    } by {
      a_charge_lowers_the_total(earlier.vouchers, now.vouchers, amount, date)
    }

    if change is :download(downloads) { downloads_are_refunded_whole(earlier, downloads, now, day) }
  }
}

proof fn downloads_are_refunded_whole(
  earlier: Voyage,
  downloads: Downloads,
  now: Voyage,
  day: Day,
) {
  require messages_follow(:download(downloads), earlier.messages, now.messages, day)
  require every it in downloads { earlier.messages.has(it.seen) and is_owed(it.seen) }
  require total(now.vouchers) == total(earlier.vouchers) - cost_of(downloads, earlier.messages)
  claim is_refund_of(refund_of(now, earlier), :download(downloads), earlier)

  (before, after) = (earlier.messages, now.messages)
  prove before.has(downloads[0].seen)
  prove every at in 0..before.size {
    (after[at].id, after[at].title) == (before[at].id, before[at].title)
      and if downloads.any(it => it.seen == before[at]) {
        after[at] != before[at] and after[at].status is :downloaded(_, _)
      } else {
        after[at] == before[at]
      }
  }

  prove every it in downloads {
    any at in 0..before.size { before[at] == it.seen }
  }
}

spec fn total(vouchers: [Voucher]) -> Int { vouchers.sum(it => it.left) }

proof fn a_charge_lowers_the_total(before: [Voucher], after: [Voucher], amount: Int, day: Day) {
  claim if is_charged(before, after, amount, day) { total(after) == total(before) - amount }

  if is_charged(before, after, amount, day) {
    ended_data_stays(Wallet(before).vouchers, after, day)
  }
}

proof fn ended_data_stays(before: [Voucher], after: [Voucher], day: Day) {
  require is_fairly_spent(before, after, day)
  claim total(after) - lasting(after, day) == total(before) - lasting(before, day)
}
