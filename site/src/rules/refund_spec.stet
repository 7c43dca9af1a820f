// What Undo's refund has to be after each change, and the proof that it is.
import ./change { Change, apply }
import ./change_spec { cost_of, has_distinct_ids, is_charged, is_owed, messages_follow }
import ./download { Download, Downloads }
import ./message { Message }
import ./refund { Refund, refund_of }
import ./units { Day }
import ./voyage { Voyage }
import ./wallet { Voucher, Wallet, is_fairly_spent, valid_on }

// Says that a refund has the messages or the call that a change paid for, and what that cost. It's
// none for any other change.
spec fn is_refund_of(refund: Refund?, change: Change, earlier: Voyage) -> Bool {
  match change {
    :download(downloads) => refund is some(it)
      and it.purchase is :downloads(messages)
      and it.amount == cost_of(downloads, earlier.messages)
      and (if downloads.size == 1 and has_distinct_ids(earlier.messages) { messages.size == 1 })
      and (every download in downloads { messages.any(message => is_named(message, download)) })
      and every message in messages { downloads.any(download => is_named(message, download)) }
    :make_call(made) if not made.is_on_wifi => refund is some(it)
      and it.purchase is :call(call)
      and (call.id, it.amount) == (made.seen.id, made.minutes * made.rate)
    else => refund is none
  }
}

spec fn is_named(message: Message, download: Download) -> Bool {
  message.id == download.seen.id and message.title == download.seen.title
}

pub proof fn undo_asks_about_each_charge(earlier: Voyage, change: Change, day: Day) {
  claim if apply(earlier, change, day) returns now {
    is_refund_of(refund_of(now, earlier), change, earlier)
  }

  if apply(earlier, change, day) returns now {
    prove every amount: Int {
      every date: Day {
        if is_charged(earlier.vouchers, now.vouchers, amount, date) {
          total(now.vouchers) == total(earlier.vouchers) - amount
        }
      }
    } by {
      a_charge_lowers_the_total(earlier.vouchers, now.vouchers, amount, date)
    }

    if change is :download(downloads) { downloads_are_refunded_whole(earlier, downloads, now, day) }
  }
}

proof fn downloads_are_refunded_whole(
  earlier: Voyage,
  downloads: Downloads,
  now: Voyage,
  day: Day,
) {
  require messages_follow(:download(downloads), earlier.messages, now.messages, day)
  require every it in downloads { earlier.messages.has(it.seen) and is_owed(it.seen) }
  require total(now.vouchers) == total(earlier.vouchers) - cost_of(downloads, earlier.messages)
  claim is_refund_of(refund_of(now, earlier), :download(downloads), earlier)

  (before, after) = (earlier.messages, now.messages)
  prove before.has(downloads[0].seen)
  prove every at in 0..before.size {
    (after[at].id, after[at].title) == (before[at].id, before[at].title)
      and if downloads.any(it => it.seen == before[at]) {
        after[at] != before[at] and after[at].status is :downloaded(_, _)
      } else {
        after[at] == before[at]
      }
  }

  prove every it in downloads {
    any at in 0..before.size { before[at] == it.seen }
  }
}

spec fn total(vouchers: [Voucher]) -> Int { vouchers.sum(it => it.left) }

proof fn a_charge_lowers_the_total(before: [Voucher], after: [Voucher], amount: Int, day: Day) {
  claim if is_charged(before, after, amount, day) { total(after) == total(before) - amount }

  if is_charged(before, after, amount, day) {
    ended_data_stays(Wallet(before).vouchers, after, day)
  }
}

proof fn ended_data_stays(before: [Voucher], after: [Voucher], day: Day) {
  require is_fairly_spent(before, after, day)
  claim total(after) - valid_on(after, day) == total(before) - valid_on(before, day)
}
