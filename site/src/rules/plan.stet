// Plays the voyage forward, a day at a time, to see which voucher pays for what, which calls would
// run short, and what would be left to expire.
import ./call { Call, Minutes }
import ./message { Message, Version }
import ./plan_spec {
  a_payment_keeps_it_sound, calls_take_turns, could_pay, is_as_listed, is_in_order, is_paid_in_time,
  is_payment, is_sound, needed_from, paid_from, paying_first_spoils_nothing,
  whole_steps_pay_their_needs,
}
import ./units { Day, Weight }
import ./voyage { Voyage }
import ./wallet { Draw, Wallet, is_fairly_spent, valid_on }

pub type Purpose = download(Message, Version) | call(Call)

// Something that will use data. A call can be cut short, so each of its minutes is a piece. Part of
// a download is no use, so that's all one piece.
pub data Need { purpose: Purpose, day: Day, pieces: Minutes, piece_size: Weight }

// A need, and how much of it the vouchers can pay for.
pub data Step { need: Need, covered: Int, draws: List<Draw> } where 0 <= @covered <= @need.pieces

pub data Plan { steps: List<Step>, left_over: Wallet }

pub fn Step.paid(self) -> Int { @draws.sum(draw => draw.amount) }

pub fn Step.missing(self) -> Int { @need.pieces - @covered }

// Plans the promised calls and the scheduled downloads. On any one day the downloads go first, so
// that the plan shows the worst that they could do to that day's call.
pub fn Plan.new(voyage: Voyage, today: Day) -> Plan {
  claim every step in result.steps { step.need.day >= today and is_paid_in_time(step) }

  // What's planned from any date onward fits in the vouchers that last until that date.
  claim every date: Day {
    paid_from(result.steps, date) <= valid_on(voyage.vouchers, date)
  }

  claim is_sound(result.steps, voyage.vouchers, result.left_over.vouchers)
  claim is_in_order(result.steps)
  claim calls_take_turns(result.steps)

  // It runs short just when no choice of vouchers would do.
  claim result.is_whole() == could_pay(voyage.vouchers, result.steps.map(step => step.need))

  // Nothing is planned that he didn't list, or at another size, or twice.
  claim every step in result.steps { is_as_listed(step.need, voyage, today) }
  claim result.steps.size
    == voyage.messages.count(message => message.status is :scheduled(_, _))
      + voyage.calls.count(call => not call.is_made)

  // No scheduled message and no promised call is left out.
  claim every message in voyage.messages {
    if message.status is :scheduled(version, _) {
      any step in result.steps { step.need.purpose == :download(message, version) }
    }
  }

  claim every call in voyage.calls {
    call.is_made or any step in result.steps { step.need.purpose == :call(call) }
  }

  pay_in_order(Wallet(voyage.vouchers), download_needs(voyage, today) + call_needs(voyage, today))
}

// Plans the calls alone. What this gives to each call is the data that's reserved for it.
pub fn reservations(voyage: Voyage, today: Day) -> Plan {
  claim if voyage.calls.all(call => call.is_made or result.missing_minutes(call.id) == 0) {
    voyage.can_keep_promises(today)
  }

  // A call is only short if no choice of vouchers would pay for them all.
  claim if voyage.can_keep_promises(today) {
    every id: Int { result.missing_minutes(id) == 0 }
  }

  // No download comes ahead of a call here.
  claim every step in result.steps {
    step.need.purpose is :call(_) and is_as_listed(step.need, voyage, today)
  }

  claim is_sound(result.steps, voyage.vouchers, result.left_over.vouchers)
  claim is_in_order(result.steps)
  claim calls_take_turns(result.steps)

  needs = call_needs(voyage, today)
  plan = pay_in_order(Wallet(voyage.vouchers), needs)

  // Each step is some promised call's, so if no call misses a minute then no step does.
  prove every step in plan.steps {
    any call in voyage.calls { not call.is_made and step.is_call(call.id) }
  }

  prove every step in plan.steps {
    every id: Int {
      if step.is_call(id) { step.missing() <= plan.missing_minutes(id) }
    }
  }

  plan
}

// A call or a download whose day has passed is still owed, so it's planned for today.
pub fn due_day(day: Day, today: Day) -> Day { max(day, today) }

fn call_needs(voyage: Voyage, today: Day) -> List<Need> {
  claim every date: Day {
    needed_from(result, date) == voyage.promised_from(date, today)
  }

  voyage.promised_calls().map(call => Need {
    purpose: :call(call),
    day: due_day(call.day, today),
    pieces: call.minutes,
    piece_size: voyage.rates.of(call.kind),
  })
}

fn download_needs(voyage: Voyage, today: Day) -> List<Need> {
  voyage.messages.filter_map(message => download_need(message, today))
}

fn download_need(message: Message, today: Day) -> Need? {
  :scheduled(version, day) = message.status else return none
  Need {
    purpose: :download(message, version),
    day: due_day(day, today),
    pieces: 1,
    piece_size: message.size(version),
  }
}

// Orders the needs of one day. An overdue call was promised first, so it goes ahead of today's.
fn Need.turn(self) -> Int {
  match @purpose {
    :download(_, _) => Int.min_value()
    :call(call) => call.day
  }
}

fn pay_in_order(wallet: Wallet, needs: [Need]) -> Plan {
  claim is_permutation(result.steps.map(step => step.need), needs) and is_in_order(result.steps)
  claim every later in 0..result.steps.size {
    every earlier in 0..later {
      (first, second) = (result.steps[earlier].need, result.steps[later].need)
      first.day < second.day or first.turn() <= second.turn()
    }
  }

  claim every step in result.steps { is_paid_in_time(step) }
  claim is_sound(result.steps, wallet.vouchers, result.left_over.vouchers)
  claim result.is_whole() == could_pay(wallet.vouchers, needs)
  claim every date: Day {
    paid_from(result.steps, date) <= valid_on(wallet.vouchers, date)
  }

  in_order = needs.sorted_by(need => (need.day, need.turn()))
  var left_over = wallet, steps = List<Step>()
  for at, need in in_order {
    invariant steps.map(step => step.need) == in_order[..at]

    // The steps so far account for all that has left the wallet.
    invariant is_sound(steps, wallet.vouchers, left_over.vouchers)
    invariant every date: Day {
      paid_from(steps, date) + valid_on(left_over.vouchers, date) <= valid_on(wallet.vouchers, date)
    }

    // If everything could be paid for at the start, then all that's still to come can be.
    invariant if could_pay(wallet.vouchers, needs) {
      could_pay(left_over.vouchers, in_order[at..]) and steps.all(step => step.missing() == 0)
    }

    spec before = left_over.vouchers
    step = pay(edit left_over, need)
    proof a_payment_keeps_it_sound(steps, step, wallet.vouchers, before, left_over.vouchers)
    proof paying_first_spoils_nothing(in_order[at..], step, before, left_over.vouchers)
    steps.push(step)
  }

  proof whole_steps_pay_their_needs(steps)

  Plan { steps, left_over }
}

fn pay(edit wallet: Wallet, need: Need) -> Step {
  claim result.need == need and is_paid_in_time(result)
  claim is_fairly_spent(old wallet.vouchers, wallet.vouchers, need.day)
  claim is_payment(result, old wallet.vouchers, wallet.vouchers)
  claim every date: Day {
    valid_on(wallet.vouchers, date) + paid_from([result], date)
      <= valid_on(old wallet.vouchers, date)
  }

  covered = min(need.pieces, wallet.usable_on(need.day) / need.piece_size)
  Step { need, covered, draws: wallet.spend(covered * need.piece_size, need.day) }
}

pub fn Step.is_call(self, id: Int) -> Bool { @need.purpose is :call(call) and call.id == id }

pub fn Step.is_download(self, id: Int) -> Bool {
  @need.purpose is :download(message, _) and message.id == id
}

// Says whether everything in the plan is paid for in full.
pub fn Plan.is_whole(self) -> Bool { @steps.all(step => step.missing() == 0) }

// The minutes of a promised call that there's no data for.
pub fn Plan.missing_minutes(self, call_id: Int) -> Int {
  claim result >= 0
  claim result
    == @steps
      .filter(step => step.need.purpose is :call(call) and call.id == call_id)
      .sum(step => step.need.pieces - step.covered)

  @steps.sum(step => if step.is_call(call_id) { step.missing() } else { 0 })
}

// The minutes of a promised call that there's data for.
pub fn Plan.covered_minutes(self, call_id: Int) -> Int {
  claim result
    == @steps
      .filter(step => step.need.purpose is :call(call) and call.id == call_id)
      .sum(step => step.covered)

  @steps.sum(step => if step.is_call(call_id) { step.covered } else { 0 })
}

// Says whether a message is scheduled for a day on which there's too little data for it.
pub fn Plan.is_stranded(self, message_id: Int) -> Bool {
  @steps.any(step => step.is_download(message_id) and step.covered == 0)
}

pub fn Plan.stranded(self) -> List<Message> {
  @steps.filter_map(step => {
    :download(message, _) = step.need.purpose else return none
    if step.covered == 0 { some(message) } else { none }
  })
}
