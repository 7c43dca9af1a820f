// Brings waiting messages back when there's data that would otherwise expire.
import ./message { Message, Version }
import ./plan { Plan }
import ./units { Day, Kilobytes }
import ./voyage { Voyage }
import ./wallet { Voucher }

// An expiry counts as near from this many days before it.
pub const days_of_notice = 2

pub data Pick { message: Message, version: Version }

// A waiting message, and the last day on which the expiring data could pay for it.
pub data Offer { pick: Pick, deadline: Day }

pub fn Pick.size(self) -> Int {
  claim result == if @version == :full { @message.full_size } else { @message.smaller_size }

  @message.size(@version)
}

pub fn Offer.is_urgent(self, today: Day) -> Bool { @deadline <= today + days_of_notice }

// The vouchers that would expire with data on them, soonest first. One that outlasts the voyage is
// left out until its date is near, since the next voyage may need it.
pub fn expiring(voyage: Voyage, plan: Plan, today: Day) -> List<Voucher> {
  claim result == plan.left_over.vouchers.filter(voucher => {
    days_left = voucher.last_day - today
    voucher.left > 0 and days_left >= 0 and (voucher.last_day <= voyage.port_day or days_left <= 2)
  })

  horizon = max(voyage.port_day, today + days_of_notice)
  plan.left_over.vouchers.filter(
    voucher => voucher.left > 0 and today <= voucher.last_day <= horizon
  )
}

// Hearing from everyone comes before quality, so this takes as many smaller versions as it can, and
// only then spends what's left on full sizes.
pub fn offers(voyage: Voyage, plan: Plan, today: Day) -> List<Offer> {
  spec budget = expiring(voyage, plan, today).sum(voucher => voucher.left)
  claim fills(result.map(offer => offer.pick), voyage.messages, budget)

  // Each is offered under the date of a voucher that's expiring.
  claim every offer in result {
    any voucher in expiring(voyage, plan, today) { voucher.last_day == offer.deadline }
  }

  unused = expiring(voyage, plan, today)
  room = unused.sum(voucher => voucher.left)
  var picks = smaller_versions(voyage.messages, room)
  upgrade(edit picks, room)

  var claimed = 0, found = List<Offer>()
  for at, pick in picks {
    invariant found.map(offer => offer.pick) == picks[..at]

    found.push(Offer { pick, deadline: first_day_of_loss(unused, claimed) })
    claimed += pick.size()
  }

  found
}

spec fn total(picks: [Pick]) -> Int { picks.sum(pick => pick.size()) }

// Says that the picks are waiting messages that fit in the budget, and that a waiting message is
// only left out if there's no room for even its smaller version.
spec fn fills(picks: [Pick], messages: [Message], budget: Int) -> Bool {
  total(picks) <= budget
    and (every pick in picks {
      pick.message.status == :waiting and messages.has(pick.message)
    })
    and every message in messages {
      message.status != :waiting
        or picks.any(pick => pick.message == message)
        or message.smaller_size > budget - total(picks)
    }
}

// The date of the first voucher that still has data, once `claimed` has been taken from them.
fn first_day_of_loss(unused: [Voucher], claimed: Int) -> Day {
  var so_far = 0
  for voucher in unused {
    so_far += voucher.left
    if so_far > claimed { return voucher.last_day }
  }

  panic("the picks fit in the unused data")
}

fn smaller_versions(messages: [Message], budget: Kilobytes) -> List<Pick> {
  claim fills(result, messages, budget)

  waiting = messages.filter(it => it.status == :waiting).sorted_by(it => it.smaller_size)
  var room = budget, picks = List<Pick>()
  for at, message in waiting {
    invariant room == budget - total(picks) and fills(picks, waiting[..at], budget)

    if message.smaller_size > room { continue }
    room -= message.smaller_size
    picks.push(Pick { message, version: :smaller })
  }

  picks
}

fn upgrade(edit picks: List<Pick>, budget: Kilobytes) {
  require picks.sum(pick => pick.size()) <= budget
  claim total(old picks) <= total(picks) <= budget
  claim picks.map(pick => pick.message) == (old picks).map(pick => pick.message)

  spec before = picks
  var room = budget - picks.sum(pick => pick.size())
  for at in 0..picks.size {
    invariant 0 <= room == budget - total(picks) and total(before) <= total(picks)

    extra = picks[at].message.full_size - picks[at].size()
    if extra > room { continue }
    room -= extra
    picks[at].version = :full
  }
}
