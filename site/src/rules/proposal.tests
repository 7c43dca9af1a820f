import ./advice { price_in_seconds }
import ./change { Refusal, apply }
import ./fixtures { Backlog, sent, video_call, voucher, voyage_of }
import ./logbook { Logbook }

fn accepted(proposal: Proposal) -> Voyage {
  var book = Logbook(proposal.seen)
  book.enter(:change(:accept(proposal)), proposal.today, Warning {})
  book.voyage
}

test "a proposal is accepted with no warning, and schedules just what it lists" (backlog: Backlog) {
  (voyage, today) = (backlog.voyage(), backlog.today)
  proposal = propose(voyage, today, [])
  var expected = copy voyage
  for it in proposal.downloads {
    expect today <= it.day < voyage.port_day and it.pick.message.status == :waiting
    expected.messages[it.pick.message.id].status = :scheduled(it.pick.version, it.day)
  }

  expect accepted(proposal) == expected
}

test "a proposal's days let no more expire than downloading it all today" (backlog: Backlog) {
  proposal = propose(backlog.voyage(), backlog.today, [])
  at_once = Proposal {
    ..proposal,
    downloads: proposal.downloads.map(it => Proposed { ..it, day: backlog.today }),
  }

  expect Plan(proposal.outcome(), backlog.today).left_over
    == Plan(at_once.outcome(), backlog.today).left_over
}

// The call needs 100 MB of the 300.
fn at_sea() -> Voyage {
  messages = [sent(1, "Bea", 205, 150), sent(2, "Liza", 101, 100)]
  voyage_of([voucher(1, 300, 20)], [video_call(1, 20, 9)], messages)
}

test "a proposal isn't accepted for another voyage or another day, or twice" {
  proposal = propose(at_sea(), 0, [])
  expect apply(at_sea(), :accept(proposal), 1) fails Refusal.stale(:proposal)
  expect apply(Voyage { ..at_sea(), kept: 1 }, :accept(proposal), 0) fails Refusal.stale(:proposal)
  expect apply(accepted(proposal), :accept(proposal), 0) fails Refusal.stale(:proposal)
}

fn made_up(voyage: Voyage, pick: Pick, day: Day) -> Proposal {
  Proposal { seen: voyage, today: 0, downloads: [Proposed { pick, day }] }
}

test "a proposal that would do harm is refused, whatever picked it" {
  (bea, liza) = (at_sea().messages[0], at_sea().messages[1])
  full = Pick { message: bea, version: :full }
  expect accepted(made_up(at_sea(), full, 0)) fails Refusal.harmful_proposal
  expect accepted(made_up(at_sea(), full, 10)) fails Refusal.harmful_proposal

  smaller = Pick { message: bea, version: :smaller }
  expect accepted(made_up(Voyage { ..at_sea(), kept: 50_000 }, smaller, 0)) succeeds
  expect accepted(
    made_up(Voyage { ..at_sea(), kept: 50_001 }, smaller, 0)
  ) fails Refusal.harmful_proposal

  booked = Voyage { ..at_sea(), messages: [bea, Message { ..liza, status: :scheduled(:full, 12) }] }
  expect accepted(made_up(booked, smaller, 0)) fails Refusal.harmful_proposal
}

test "nothing is proposed from port day on, and the last day at sea takes it all" {
  expect propose(at_sea(), each(14, 15), []).downloads.is_empty()
  expect propose(at_sea(), 13, []).downloads.map(it => it.day) == [13]
}

test "the total of the largest messages can be priced" {
  terabyte = 1_000_000
  vouchers = [voucher(1, terabyte, 20), voucher(2, terabyte, 20)]
  messages = [sent(1, "Bea", terabyte, 1), sent(2, "Liza", terabyte, 1)]
  total = propose(voyage_of(vouchers, [], messages), 0, []).total()
  expect price_in_seconds(total, 5000) == 24_000_000
}
