// Prices each choice, and proposes days. Whatever is proposed still has to pass the logbook's gate.
import ./call { Call }
import ./change { Choice, Decision, with_decisions }
import ./message { Message, Version }
import ./plan { Plan }
import ./units { Day, Kilobytes, Weight }
import ./voyage { Voyage }
import ./wallet { Wallet, valid_on }
import ./warning { Warning, cuts_by }

// A choice is `blocked` if it would fit, but today's other downloads take the data first.
pub type Outcome = fits | costs(Warning) | blocked | too_big

// The price of some data, in seconds of calling. It's rounded up, so it's never understated.
pub fn price_in_seconds(size: Kilobytes, per_minute: Weight) -> Int {
  claim (result - 1) * per_minute < size * 60 <= result * per_minute

  (size * 60).ceil_div(per_minute)
}

// What would come of taking this version of a message, compared with leaving it to wait. Unless it
// has a day already it's tried today, since no later day can have more data.
pub fn outcome_of(voyage: Voyage, message: Message, version: Version, today: Day) -> Outcome {
  // He's never told that there's too little data for a choice that today's vouchers could pay for.
  spec is_held = message.size(version) <= valid_on(voyage.vouchers, today)
  claim if result == :too_big and is_held {
    message.status is :scheduled(chosen, _) and chosen == version
  }

  claim if result == :blocked { is_held }

  is_chosen = message.is_scheduled_as(version)
  day = if is_chosen and message.status is :scheduled(_, booked) { booked } else { today }
  taken = with_choice(voyage, message.id, :schedule(version, day))
  warning = Warning(with_choice(voyage, message.id, :wait), taken, today)
  if warning.stranded.any(it => it.id == message.id) {
    fits_alone = message.size(version) <= Wallet(voyage.vouchers).usable_on(today)
    return if fits_alone and not is_chosen { :blocked } else { :too_big }
  }

  if warning.is_empty() { :fits } else { :costs(warning) }
}

// What a missed call takes from the other calls, by keeping its place in line.
pub fn cost_of_missed(voyage: Voyage, call: Call, today: Day) -> Warning? {
  if not call.is_missed(today) { return none }
  cuts = cuts_by(call, voyage, voyage, today)
  if cuts.is_empty() { none } else { Warning { cuts } }
}

// Spreads the downloads out, so that there's something from home on as many days as can be. A
// download is only put off while that leaves every call and voucher as it would be today.
pub fn best_day(voyage: Voyage, message_id: Int, version: Version, today: Day) -> Day {
  claim result == today or today < result < voyage.port_day

  ideal = Plan(with_choice(voyage, message_id, :schedule(version, today)), today)
  var best = today, fewest = other_downloads(ideal, message_id, today)
  for day in today + 1..voyage.port_day {
    if fewest == 0 { break }
    later = Plan(with_choice(copy voyage, message_id, :schedule(version, day)), today)
    if not ends_the_same(voyage, ideal, later) { break }
    others = other_downloads(later, message_id, day)
    if others < fewest { (best, fewest) = (day, others) }
  }

  best
}

fn other_downloads(plan: Plan, message_id: Int, day: Day) -> Int {
  plan.steps.count(step => {
    step.need.day == day and step.need.purpose is :download(other, _) and other.id != message_id
  })
}

fn ends_the_same(voyage: Voyage, a: Plan, b: Plan) -> Bool {
  a.left_over == b.left_over
    and a.stranded().map(it => it.id) == b.stranded().map(it => it.id)
    and voyage.calls.all(call => a.missing_minutes(call.id) == b.missing_minutes(call.id))
}

// Finds a day for each of these, in turn.
pub fn book(voyage: Voyage, picks: [(Int, Version)], today: Day) -> List<Decision> {
  claim result.size == picks.size
  claim every decision in result {
    decision.choice is :schedule(_, day) and (day == today or today < day < voyage.port_day)
  }

  var booked = voyage, decisions = List<Decision>()
  for (message_id, version) in picks {
    choice = Choice.schedule(version, best_day(booked, message_id, version, today))
    booked = with_choice(booked, message_id, choice)
    decisions.push(Decision { message_id, choice })
  }

  decisions
}

// The scheduled messages that have to wait if the calls are to get all that's reserved for them.
// Small ones get the first chance to stay, so that few are put off.
pub fn in_the_way_of_calls(voyage: Voyage, today: Day) -> List<Message> {
  waits = voyage.messages.map(it => Decision { message_id: it.id, choice: :wait })
  var kept = with_decisions(voyage, waits), put_off = List<Message>()
  for step in Plan(voyage, today).steps.sorted_by(step => step.need.piece_size) {
    :download(message, version) = step.need.purpose else continue
    trial = with_choice(kept, message.id, :schedule(version, step.need.day))
    if Warning(kept, trial, today).cuts.is_empty() { kept = trial } else { put_off.push(message) }
  }

  put_off
}

fn with_choice(take voyage: Voyage, message_id: Int, choice: Choice) -> Voyage {
  with_decisions(voyage, [Decision { message_id, choice }])
}
