// Plays the voyage forward, a day at a time, to see which voucher pays for what, which calls would
// run short, and what would be left to expire.
import ./call { Call, Minutes }
import ./message { Message, Version }
import ./plan_spec {
  covers_all_it_can, is_as_listed, is_in_order, is_paid_in_time, is_true_to, needed_from, paid_from,
  soonest_first_extends, whole_steps_pay_their_needs, uses_soonest_first,
}
import ./units { Day, Weight }
import ./voyage { Voyage }
import ./wallet { Draw, Wallet, drawn_lasting, is_fairly_spent, lasting }

pub type Purpose = download(Message, Version) | call(Call)

// Something that will use data. A call can be cut short, so each of its minutes is a piece. Part of
// a download is no use, so that's all one piece.
pub data Need { purpose: Purpose, day: Day, pieces: Minutes, piece_size: Weight }

// A need, and how much of it the vouchers can pay for.
pub data Step { need: Need, covered: Int, draws: List<Draw> } where 0 <= @covered <= @need.pieces

pub data Plan { steps: List<Step>, left_over: Wallet }

pub fn Step.paid(self) -> Int { @draws.sum(draw => draw.amount) }

pub fn Step.missing(self) -> Int { @need.pieces - @covered }

// Plans the promised calls and the scheduled downloads. On any one day the downloads go first, so
// that the plan shows the worst that they could do to that day's call.
pub fn Plan.new(voyage: Voyage, today: Day) -> Plan {
  claim every step in result.steps { step.need.day >= today and is_paid_in_time(step) }

  // What's planned from any date onward fits in the vouchers that last until that date.
  claim every date: Day {
    paid_from(result.steps, date) <= lasting(voyage.vouchers, date)
  }

  claim is_true_to(result.steps, voyage.vouchers, result.left_over.vouchers)
  claim uses_soonest_first(result.steps, voyage.vouchers)
  claim is_in_order(result.steps) and covers_all_it_can(result.steps, voyage.vouchers)

  // Nothing is planned that he didn't list, or at another size, or twice.
  claim every step in result.steps { is_as_listed(step.need, voyage, today) }
  claim result.steps.size
    == voyage.messages.count(message => message.status is :scheduled(_, _))
      + voyage.calls.count(call => not call.is_made)

  // No scheduled message and no promised call is left out.
  claim every message in voyage.messages {
    if message.status is :scheduled(version, _) {
      any step in result.steps { step.need.purpose == :download(message, version) }
    }
  }

  claim every call in voyage.calls {
    call.is_made or any step in result.steps { step.need.purpose == :call(call) }
  }

  pay_in_order(Wallet(voyage.vouchers), download_needs(voyage, today) + call_needs(voyage, today))
}

// Plans the calls alone. What this gives to each call is the data that's reserved for it.
pub fn reservations(voyage: Voyage, today: Day) -> Plan {
  claim if voyage.calls.all(call => call.is_made or result.missing_minutes(call.id) == 0) {
    voyage.can_keep_promises(today)
  }

  // No download comes ahead of a call here.
  claim every step in result.steps {
    step.need.purpose is :call(_) and is_as_listed(step.need, voyage, today)
  }

  claim is_in_order(result.steps) and covers_all_it_can(result.steps, voyage.vouchers)

  needs = call_needs(voyage, today)
  plan = pay_in_order(Wallet(voyage.vouchers), needs)

  // Each step is some promised call's, so if no call misses a minute then no step does.
  prove every step in plan.steps {
    any call in voyage.calls { not call.is_made and step.is_call(call.id) }
  }

  prove every step in plan.steps {
    every id: Int {
      if step.is_call(id) { step.missing() <= plan.missing_minutes(id) }
    }
  }

  plan
}

// A call or a download whose day has passed is still owed, so it's planned for today.
fn call_needs(voyage: Voyage, today: Day) -> List<Need> {
  claim every date: Day {
    needed_from(result, date) == voyage.promised_from(date, today)
  }

  voyage.promised_calls().map(call => Need {
    purpose: :call(call),
    day: max(call.day, today),
    pieces: call.minutes,
    piece_size: voyage.rates.of(call.kind),
  })
}

fn download_needs(voyage: Voyage, today: Day) -> List<Need> {
  voyage.messages.filter_map(message => download_need(message, today))
}

fn download_need(message: Message, today: Day) -> Need? {
  :scheduled(version, day) = message.status else return none
  Need {
    purpose: :download(message, version),
    day: max(day, today),
    pieces: 1,
    piece_size: message.size(version),
  }
}

fn pay_in_order(wallet: Wallet, needs: [Need]) -> Plan {
  claim is_permutation(result.steps.map(step => step.need), needs)
  claim every step in result.steps { is_paid_in_time(step) }
  claim if result.is_whole() {
    every date: Day { needed_from(needs, date) <= lasting(wallet.vouchers, date) }
  }

  claim every date: Day {
    paid_from(result.steps, date) <= lasting(wallet.vouchers, date)
  }

  claim is_true_to(result.steps, wallet.vouchers, result.left_over.vouchers)
  claim uses_soonest_first(result.steps, wallet.vouchers)
  claim is_in_order(result.steps) and covers_all_it_can(result.steps, wallet.vouchers)

  in_order = needs.sorted_by(need => need.day)
  var left_over = wallet, steps = List<Step>()
  for at, need in in_order {
    invariant steps.map(step => step.need) == in_order[..at]
    invariant every date: Day {
      paid_from(steps, date) + lasting(left_over.vouchers, date) <= lasting(wallet.vouchers, date)
    }

    invariant is_true_to(steps, wallet.vouchers, left_over.vouchers)
    invariant uses_soonest_first(steps, wallet.vouchers)
    invariant covers_all_it_can(steps, wallet.vouchers)
    invariant every date: Day {
      steps.sum(it => drawn_lasting(it.draws, date))
        == lasting(wallet.vouchers, date) - lasting(left_over.vouchers, date)
    }

    step = pay(edit left_over, need)
    proof soonest_first_extends(steps, step, wallet.vouchers, left_over.vouchers)
    steps.push(step)
  }

  proof whole_steps_pay_their_needs(steps)

  Plan { steps, left_over }
}

fn pay(edit wallet: Wallet, need: Need) -> Step {
  claim result.need == need and is_paid_in_time(result)
  claim result.covered == need.pieces or lasting(wallet.vouchers, need.day) < need.piece_size
  claim is_fairly_spent(old wallet.vouchers, wallet.vouchers, need.day)
  claim every date: Day {
    lasting(wallet.vouchers, date) + paid_from([result], date) <= lasting(old wallet.vouchers, date)
  }

  covered = min(need.pieces, wallet.usable_on(need.day) / need.piece_size)
  Step { need, covered, draws: wallet.spend(covered * need.piece_size, need.day) }
}

pub fn Step.is_call(self, id: Int) -> Bool { @need.purpose is :call(call) and call.id == id }

pub fn Step.is_download(self, id: Int) -> Bool {
  @need.purpose is :download(message, _) and message.id == id
}

// Says whether everything in the plan is paid for in full.
pub fn Plan.is_whole(self) -> Bool { @steps.all(step => step.missing() == 0) }

// The minutes of a promised call that there's no data for.
pub fn Plan.missing_minutes(self, call_id: Int) -> Int {
  @steps.sum(step => if step.is_call(call_id) { step.missing() } else { 0 })
}

// Says whether a message is scheduled for a day on which there's too little data for it.
pub fn Plan.is_stranded(self, message_id: Int) -> Bool {
  @steps.any(step => step.is_download(message_id) and step.covered == 0)
}

pub fn Plan.stranded(self) -> List<Message> {
  @steps.filter_map(step => {
    :download(message, _) = step.need.purpose else return none
    if step.covered == 0 { some(message) } else { none }
  })
}
