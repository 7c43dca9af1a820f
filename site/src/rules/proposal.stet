// Plan for me: versions and days for the waiting messages, which he sees before any is scheduled.
import ./advice { book }
import ./budget { Split, split_on }
import ./change { Decision, with_decisions }
import ./expiry { expiring_vouchers }
import ./message { Message }
import ./passes { Budget, Pick, pick_in_passes }
import ./passes_spec { are_picked_fairly }
import ./plan { Plan }
import ./units { Day, Kilobytes }
import ./voyage { Voyage }
import ./wallet { valid_on }
import ./warning { Warning }

pub data Proposed { pick: Pick, day: Day }

// It can only be accepted for the voyage and the date that it was worked out for.
pub data Proposal { seen: Voyage, today: Day, downloads: List<Proposed> }

// `left_out` has the ids of the messages that he's left out.
pub fn propose(voyage: Voyage, today: Day, left_out: [Int]) -> Proposal {
  claim result.seen == voyage and result.today == today
  claim result.downloads.map(it => it.pick) == picks_to_propose(voyage, today, left_out)
  claim every it in result.downloads { today <= it.day < voyage.port_day }

  picks = picks_to_propose(voyage, today, left_out)
  var downloads = List<Proposed>()
  for at, decision in book(voyage, picks.map(it => (it.message.id, it.version)), today) {
    :schedule(_, day) = decision.choice else panic("each pick is given a day")
    downloads.push(Proposed { pick: picks[at], day })
  }

  Proposal { seen: voyage, today, downloads }
}

pub fn picks_to_propose(voyage: Voyage, today: Day, left_out: [Int]) -> List<Pick> {
  spec waiting = voyage.messages.filter(it => it.status == :waiting and not left_out.has(it.id))
  claim if today < voyage.port_day {
    are_picked_fairly(result, voyage, waiting, budget_for(voyage, today))
  } else {
    result.is_empty()
  }

  if today >= voyage.port_day { return [] }
  wanted = voyage.waiting_messages().filter(it => not left_out.has(it.id))
  prove wanted == waiting
  pick_in_passes(voyage, wanted, budget_for(voyage, today))
}

// A download today harms nothing just if it fits in what the plan leaves over, and it takes the
// part that would expire first. So the passes need only these two sums, and no plan for each try.
fn budget_for(voyage: Voyage, today: Day) -> Budget {
  claim result.expiring
    == valid_on(Plan(voyage, today).left_over.vouchers, today) - spare_past_port(voyage, today)
  claim result.beyond_kept == max(0, spare_past_port(voyage, today) - voyage.kept)

  spare = split_today(voyage, today)
  Budget { expiring: spare.expiring, beyond_kept: max(0, spare.spare_past_port - voyage.kept) }
}

// The figures at the top of the page.
fn split_today(voyage: Voyage, today: Day) -> Split {
  claim result.spare_past_port == spare_past_port(voyage, today)
  claim result.expiring + result.spare_past_port
    == valid_on(Plan(voyage, today).left_over.vouchers, today)

  plan = Plan(voyage, today)
  split_on(today, plan, expiring_vouchers(voyage, plan, today))
}

// The voyage as it would be if he accepted.
pub fn Proposal.outcome(self) -> Voyage {
  with_decisions(@seen, @downloads.map(it => Decision {
    message_id: it.pick.message.id,
    choice: :schedule(it.pick.version, it.day),
  }))
}

pub fn Proposal.total(self) -> Kilobytes { @downloads.sum(it => it.pick.size()) }

// What "Spare, lasts past port" would come to.
pub fn Proposal.spare_past_port(self) -> Int { split_today(@outcome(), @today).spare_past_port }

pub fn Proposal.still_waiting(self) -> List<Message> { @outcome().waiting_messages() }

// Plans the whole outcome, days and all, so this doesn't rely on the passes' sums.
pub fn Proposal.is_harmless(self) -> Bool {
  claim if result { does_no_harm(@seen, @outcome(), @today) }

  Warning(@seen, @outcome(), @today).is_empty()
    and @spare_past_port() >= min(@seen.kept, split_today(@seen, @today).spare_past_port)
}

// "Spare, lasts past port". A voucher that ends within two days counts as expiring, even after
// port.
spec fn spare_past_port(voyage: Voyage, today: Day) -> Int {
  Plan(voyage, today).left_over.vouchers.sum(it => {
    if it.last_day > voyage.port_day and it.last_day > today + 2 { it.left } else { 0 }
  })
}

// Says that no promised call loses a minute, no download is newly without data, and nothing is
// taken from what he keeps.
pub spec fn does_no_harm(before: Voyage, after: Voyage, today: Day) -> Bool {
  opaque

  (was, now) = (Plan(before, today), Plan(after, today))
  (every call in after.calls {
    call.is_made or now.missing_minutes(call.id) <= was.missing_minutes(call.id)
  })
    and (every step in now.steps {
      if step.need.purpose is :download(message, _) and step.covered == 0 {
        was.is_stranded(message.id)
      }
    })
    and spare_past_port(after, today) >= min(before.kept, spare_past_port(before, today))
}
