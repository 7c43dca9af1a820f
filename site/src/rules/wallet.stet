// The vouchers, and the one way to take data from them.
import json { Json }
import ./units { Balance, Day, Kilobytes }

// A voucher can be used up to and including its last day.
pub data Voucher { key id: Int, name: Text, left: Balance, last_day: Day }
Voucher is Json

// The part of a payment that one voucher made.
pub data Draw { voucher_id: Int, voucher_name: Text, last_day: Day, amount: Balance }

// The vouchers are kept in the order in which they expire.
pub type Wallet { pub readonly vouchers: List<Voucher> }
  claim every later in 0..@vouchers.size {
    every earlier in 0..later { @vouchers[earlier].last_day <= @vouchers[later].last_day }
  }

pub fn Wallet.new(vouchers: [Voucher]) -> Wallet {
  claim is_permutation(result.vouchers, vouchers)

  Wallet { vouchers: vouchers.sorted_by(voucher => voucher.last_day) }
}

pub fn Voucher.usable_on(self, day: Day) -> Balance {
  if day <= @last_day { @left } else { 0 }
}

// All the data that's valid on this date, whether it's spare or not.
pub spec fn valid_on(vouchers: [Voucher], date: Day) -> Int {
  vouchers.sum(voucher => if date <= voucher.last_day { voucher.left } else { 0 })
}

pub fn Wallet.usable_on(self, day: Day) -> Kilobytes {
  claim result == valid_on(@vouchers, day)

  @vouchers.sum(voucher => voucher.usable_on(day))
}

// Says that the only change from `before` to `after` is that data was spent on this day, and by the
// rules.
pub spec fn is_fairly_spent(before: [Voucher], after: [Voucher], day: Day) -> Bool {
  after.size == before.size and every i in 0..before.size {
    after[i] == Voucher { ..before[i], left: after[i].left }
      and after[i].left <= before[i].left
      and if after[i].left < before[i].left {
        // The voucher hadn't expired, and each valid one that expires sooner has been emptied.
        day <= before[i].last_day and every other in after {
          if day <= other.last_day < before[i].last_day { other.left == 0 }
        }
      }
  }
}

// The same, by totals. The data that lasts until a later date is only touched once there's no
// other.
pub spec fn is_taken_soonest_first(
  before: [Voucher],
  after: [Voucher],
  amount: Int,
  day: Day,
) -> Bool {
  every date: Day {
    valid_on(after, date)
      == if date <= day {
        valid_on(before, date) - amount
      } else {
        min(valid_on(before, date), valid_on(before, day) - amount)
      }
  }
}

proof fn later_data_is_spent_last(before: [Voucher], after: [Voucher], day: Day, date: Day) {
  require is_fairly_spent(before, after, day), day < date
  claim valid_on(after, date) == min(valid_on(before, date), valid_on(after, day))
}

// Says that a draw has this voucher's id, name and date.
pub spec fn Draw.is_from(self, voucher: Voucher) -> Bool {
  @voucher_id == voucher.id and @voucher_name == voucher.name and @last_day == voucher.last_day
}

// What the draws say was taken from a voucher.
pub spec fn drawn_from(draws: [Draw], voucher: Voucher) -> Int {
  draws.sum(draw => if draw.is_from(voucher) { draw.amount } else { 0 })
}

// What the draws took from the vouchers that last until this date.
pub spec fn drawn_valid_on(draws: [Draw], date: Day) -> Int {
  draws.sum(draw => if date <= draw.last_day { draw.amount } else { 0 })
}

// What's on a voucher, in an earlier or a later list of them. It's 0 if the list hasn't got it.
pub spec fn held_on(vouchers: [Voucher], voucher: Voucher) -> Int {
  vouchers.sum(it => {
    is_same = it.id == voucher.id and it.name == voucher.name and it.last_day == voucher.last_day
    if is_same { it.left } else { 0 }
  })
}

// Says that the draws name the vouchers that really paid, with what each of them lost.
pub spec fn are_drawn(draws: [Draw], before: [Voucher], after: [Voucher], day: Day) -> Bool {
  (every voucher: Voucher {
    drawn_from(draws, voucher) == held_on(before, voucher) - held_on(after, voucher)
  })
    and (every date: Day {
      drawn_valid_on(draws, date) == valid_on(before, date) - valid_on(after, date)
    })
    and every draw in draws {
      draw.amount > 0 and every other in after {
        if day <= other.last_day < draw.last_day { other.left == 0 }
      }
    }
}

// Takes data from the vouchers that are valid on the day, beginning with the soonest to expire.
pub fn Wallet.spend(edit self, amount: Kilobytes, day: Day) -> List<Draw> {
  require amount <= @usable_on(day)
  claim is_fairly_spent(old @vouchers, @vouchers, day)
  claim is_taken_soonest_first(old @vouchers, @vouchers, amount, day)
  claim result.sum(draw => draw.amount) == amount
  claim every draw in result { day <= draw.last_day }
  claim are_drawn(result, old @vouchers, @vouchers, day)

  spec before = @vouchers
  var owed = amount, draws = List<Draw>()
  for at in 0..@vouchers.size {
    // The rules hold all along, because a voucher is only reached once those before it are empty.
    invariant is_fairly_spent(before, @vouchers, day)
    invariant owed == 0 or every i in 0..at { @vouchers[i].usable_on(day) == 0 }
    invariant owed <= before[at..].sum(voucher => voucher.usable_on(day))
    invariant draws.sum(draw => draw.amount) == amount - owed
    invariant every date: Day {
      spent = valid_on(before, date) - valid_on(@vouchers, date)
      if date <= day { spent == amount - owed } else { spent >= 0 }
    }

    edit voucher = @vouchers[at]
    share = min(owed, voucher.usable_on(day))
    if share == 0 { continue }
    voucher.left -= share
    owed -= share
    draws.push(Draw {
      voucher_id: voucher.id,
      voucher_name: voucher.name,
      last_day: voucher.last_day,
      amount: share,
    })
  }

  prove every date: Day {
    if day < date {
      valid_on(@vouchers, date) == min(valid_on(before, date), valid_on(@vouchers, day))
    }
  } by {
    later_data_is_spent_last(before, @vouchers, day, date)
  }

  draws
}
