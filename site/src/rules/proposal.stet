// Plan for me: versions and days for the waiting messages, which he sees before any is scheduled.
import ./advice { book }
import ./budget { Split, split_on }
import ./change { Decision, with_decisions }
import ./message { Message }
import ./passes { Budget, Pick, pick_in_passes }
import ./plan { Plan }
import ./second_chance { expiring }
import ./units { Day, Kilobytes }
import ./voyage { Voyage }
import ./warning { Warning }

pub data Proposed { pick: Pick, day: Day }

// It can only be accepted for the voyage and the date that it was worked out for.
pub data Proposal { seen: Voyage, today: Day, downloads: List<Proposed> }

// `left_out` has the ids of the messages that he's left out.
pub fn propose(voyage: Voyage, today: Day, left_out: [Int]) -> Proposal {
  picks = picks_to_propose(voyage, today, left_out)
  var downloads = List<Proposed>()
  for at, decision in book(voyage, picks.map(it => (it.message.id, it.version)), today) {
    :schedule(_, day) = decision.choice else panic("each pick is given a day")
    downloads.push(Proposed { pick: picks[at], day })
  }

  Proposal { seen: voyage, today, downloads }
}

// A download today harms nothing just if it fits in what the plan leaves over, and it takes the
// part that would expire first. So the passes need only these two sums, and no plan for each try.
pub fn picks_to_propose(voyage: Voyage, today: Day, left_out: [Int]) -> List<Pick> {
  if today >= voyage.port_day { return [] }
  spare = split_today(voyage, today)
  budget = Budget { expiring: spare.expiring, lasting: max(0, spare.lasting - voyage.kept) }
  pick_in_passes(voyage, voyage.waiting_messages().filter(it => not left_out.has(it.id)), budget)
}

// The figures at the top of the page.
fn split_today(voyage: Voyage, today: Day) -> Split {
  plan = Plan(voyage, today)
  split_on(today, plan, expiring(voyage, plan, today))
}

// The voyage as it would be if he accepted.
pub fn Proposal.outcome(self) -> Voyage {
  with_decisions(@seen, @downloads.map(it => Decision {
    message_id: it.pick.message.id,
    choice: :schedule(it.pick.version, it.day),
  }))
}

pub fn Proposal.total(self) -> Kilobytes { @downloads.sum(it => it.pick.size()) }

// What "Spare, lasts past port" would come to.
pub fn Proposal.lasting(self) -> Int { split_today(@outcome(), @today).lasting }

pub fn Proposal.still_waiting(self) -> List<Message> { @outcome().waiting_messages() }

// Plans the whole outcome, days and all, so this doesn't rely on the passes' sums.
pub fn Proposal.is_harmless(self) -> Bool {
  Warning(@seen, @outcome(), @today).is_empty()
    and @lasting() >= min(@seen.kept, split_today(@seen, @today).lasting)
}
