// Compares the picks with a slow model, which makes each pass as README.md words it, and plans the
// whole voyage again for each version that it tries. It has to stay clear of the budget's sums.
import ./change { Decision, with_decisions }
import ./fixtures { Backlog, SmallDay, sent, voucher, voyage_of }
import ./plan { Plan }
import ./proposal { propose }
import ./second_chance { offers }
import ./sender { Rank }
import ./units { Day }
import ./warning { Warning }

fn name_of(message: Message) -> Text { message.sender.trim().lower_ascii() }

fn in_turns(messages: [Message]) -> List<Message> {
  var rest: List<Message> = messages, line = List<Message>()
  while not rest.is_empty() {
    turn = rest.filter(
      message => rest.filter(it => name_of(it) == name_of(message)).min_by(it => it.smaller_size)
        == message
    )

    line.append(turn.sorted_by(it => it.smaller_size))
    rest.retain(it => not turn.has(it))
  }

  line
}

fn spare_past_port(voyage: Voyage, today: Day) -> Int {
  Plan(voyage, today).left_over.vouchers
    .filter(it => it.last_day > voyage.port_day and it.last_day > today + 2)
    .sum(it => it.left)
}

const passes: List<(Rank, Version)> = [
  (:first, :smaller), (:usual, :smaller), (:first, :full), (:usual, :full),
  (:last, :smaller), (:last, :full),
]

// Gives the id and the version of each pick.
fn modeled(voyage: Voyage, waiting: [Message], today: Day, kept: Int) -> List<(Int, Version)> {
  var so_far = copy voyage, picks = Map<Int, Version>()
  for (rank, version) in passes {
    ranked = waiting.filter(it => (voyage.ranks.get(name_of(it)) else :usual) == rank)
    for message in in_turns(ranked.filter(it => version == :smaller or picks.has(it.id))) {
      trial = with_decisions(so_far, [
        Decision { message_id: message.id, choice: :schedule(version, today) },
      ])
      (was, would_be) = (spare_past_port(so_far, today), spare_past_port(trial, today))
      if not Warning(so_far, trial, today).is_empty() { continue }
      if would_be < was and (would_be < kept or rank == :last) { continue }
      so_far = trial
      picks[message.id] = version
    }
  }

  picks.map((id, version) => (id, version))
}

fn offered(voyage: Voyage, today: Day) -> List<(Int, Version)> {
  offers(voyage, Plan(voyage, today), today).map(it => (it.pick.message.id, it.pick.version))
}

test "what comes back is what the model picks if all that lasts is kept" (backlog: Backlog) {
  (voyage, today) = (backlog.voyage(), backlog.today)
  waiting = voyage.messages.filter(it => it.status == :waiting)
  expect offered(voyage, today) == modeled(voyage, waiting, today, Int.max_value())
}

type LeftOut = List<SmallDay> where it.size <= 2

test "a proposal has what the model picks" (backlog: Backlog, left_out: LeftOut) {
  (voyage, today) = (backlog.voyage(), backlog.today)
  ids = left_out.map(id => Int(id))
  waiting = voyage.messages.filter(it => it.status == :waiting and not ids.has(it.id))
  picks = propose(voyage, today, ids).downloads.map(it => (it.pick.message.id, it.pick.version))
  expect picks
    == modeled(voyage, if today < voyage.port_day { waiting } else { [] }, today, voyage.kept)
}

test "senders take turns, and a tie goes to the message that was queued first" {
  messages = [
    sent(1, "Chat", 20, 20), sent(2, "Liza", 30, 30), sent(3, " chat", 10, 10),
    sent(4, "Bea", 30, 30), sent(5, "CHAT", 10, 10), sent(6, "Bea", 35, 35),
  ]

  expect offered(voyage_of([voucher(1, 900, 4)], [], messages), 0).map(it => it.0)
    == [3, 2, 4, 5, 6, 1]
}

test "a Usual sender is heard before a First one's full size, and a Last one only after it" {
  var voyage = voyage_of([voucher(1, 60, 4)], [], [sent(1, "Chat", 10, 10), sent(2, "Bea", 60, 20)])
  voyage.ranks["bea"] = :first
  expect offered(voyage, 0) == [(2, :smaller), (1, :full)]
  voyage.ranks["chat"] = :last
  expect offered(voyage, 0) == [(2, :full)]
}
