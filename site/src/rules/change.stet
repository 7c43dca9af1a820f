// Each thing that the seafarer can do to his voyage.
import ./call { Call, CallKind, Minutes }
import ./change_spec {
  calls_follow, counts_just, has_distinct_ids, is_about, is_as_seen, is_charged, is_owed,
  is_skip_of, is_still_due, may_refuse, messages_follow, settings_follow, vouchers_follow,
}
import ./download { Download, Downloads, has_guess }
import ./message { Message, Shelf, Status, Version, guess_smaller_size, shelf_for }
import ./proposal { Proposal, does_no_harm }
import ./sender { Rank, sender_key }
import ./staleness { Stale, find_stale }
import ./units { Balance, Day, Kilobytes, Weight }
import ./voyage { Route, Voyage }
import ./wallet { Voucher, Wallet, valid_on }

// What to do about a message that's still in the queue.
pub type Choice = wait | skip | schedule(version: Version, day: Day)
pub data Decision { message_id: Int, choice: Choice }

// `seen` is the call as it was when he opened the form, and `rate` is what the form last said that
// a minute uses.
pub data CallMade { seen: Call, rate: Weight, minutes: Minutes, day: Day, is_on_wifi: Bool = false }

// The call as it is once it's been counted.
pub fn CallMade.outcome(self) -> Call {
  Call { ..@seen, minutes: @minutes, day: @day, is_made: true }
}

// A `put` adds its record, or replaces the one with the same id. `seen` is the record as it was
// when its form was opened, and is none for a new one.
pub type Change =
  | set_route(route: Route, seen: Route)
  | price_in(CallKind)
  | rank(sender: Text, rank: Rank)
  | keep(amount: Balance, seen: Balance)
  | put_voucher(voucher: Voucher, seen: Voucher?)
  | remove_voucher(seen: Voucher)
  | put_call(call: Call, seen: Call?)
  | cancel_call(seen: Call)
  | make_call(CallMade)
  | put_message(message: Message, seen: Message?)
  | decide(List<Decision>)
  | accept(Proposal)
  | download(Downloads)
  | download_on_wifi(ids: List<Int>)
  | requeue(id: Int)
  | clear(Shelf)

// It's already done if its call or message had been dealt with by the time that he saw it.
pub type Refusal = stale(Stale) | already_done | only_a_guess | not_enough_data | harmful_proposal

// Returns the voyage as it would be after the change.
pub fn apply(voyage: Voyage, change: Change, today: Day) -> Voyage fails Refusal {
  // A message that's still to be downloaded never leaves the list.
  claim if succeeds {
    every message in voyage.messages {
      not is_owed(message) or any kept in result.messages { kept.id == message.id }
    }
  }

  // A message is only skipped if it was already, or if he asks for that.
  claim if succeeds {
    every message in result.messages {
      message.status != :skipped
        or is_skip_of(change, message)
        or any was in voyage.messages { was.id == message.id and was.status == :skipped }
    }
  }

  // A promised call stays as it was, unless the change is about that very call.
  claim if succeeds {
    every call in voyage.calls { is_about(change, call) or result.calls.has(call) }
  }

  // Nothing is overwritten, removed, brought back or counted if it has changed since he saw it.
  claim if succeeds { is_as_seen(change, voyage) }

  // A guess is never charged. He has to give the size, even if he gives the same one.
  claim if succeeds and change is :download(downloads) {
    every it in downloads {
      it.version == :full
        or it.real_size is not none
        or it.seen.smaller_size != guess_smaller_size(it.seen.kind, it.seen.full_size)
    }
  }

  // Only a message that's still to be downloaded is counted, and by Download all only if it's due.
  // None is left as he saw it, so no second press can count it again.
  claim if succeeds and change is :download(downloads) {
    every it in downloads {
      is_owed(it.seen)
        and (downloads.size == 1 or is_still_due(it, voyage, today))
        and not result.messages.has(it.seen)
    }
  }

  // No message ever comes to be listed twice. So Download now moves just one, and is charged just
  // its size.
  spec is_listed_once = has_distinct_ids(voyage.messages)
  claim if succeeds and is_listed_once { has_distinct_ids(result.messages) }
  claim if succeeds and is_listed_once and change is :download([only]) {
    counts_just(only, voyage, result, today)
  }

  // A proposal is only accepted for the voyage and the date that he saw it for, and does no harm.
  claim if succeeds and change is :accept(proposal) {
    proposal.seen == voyage and proposal.today == today and does_no_harm(voyage, result, today)
  }

  claim if succeeds { calls_follow(change, voyage.calls, result.calls) }
  claim if succeeds { vouchers_follow(change, voyage, result.vouchers, today) }
  claim if succeeds {
    messages_follow(change, voyage.messages, result.messages, today)
  }

  claim if succeeds { settings_follow(change, voyage, result) }
  claim if fails { may_refuse(change, voyage, today) }

  if find_stale(change, voyage, today) is some(stale) { fail Refusal.stale(stale) }
  var next = voyage
  match change {
    :set_route(route, _) => {
      next = Voyage { ..voyage, port: route.port, port_day: route.port_day, rates: route.rates }
    }
    :price_in(kind) => next.priced_in = kind
    :rank(sender, rank) => if voyage.rank_of(sender) != rank {
      next.ranks[sender_key(sender)] = rank
    }
    :keep(amount, _) => next.kept = amount
    :put_voucher(voucher, _) => put_voucher(edit next.vouchers, voucher)
    :remove_voucher(seen) => next.vouchers.retain(voucher => voucher.id != seen.id)
    :put_call(call, _) => put_call(edit next.calls, call)
    :cancel_call(seen) => next.calls.retain(call => call.id != seen.id)
    :make_call(made) => make_call(edit next, made)
    :put_message(message, _) => put_message(edit next.messages, message)
    :decide(decisions) => next = with_decisions(voyage, decisions)
    :accept(proposal) => next = outcome_if_harmless(proposal)
    :download(downloads) => download(edit next, downloads, today)
    :download_on_wifi(ids) => next.messages = voyage.messages.map(it => got_on_wifi(it, ids, today))
    :requeue(id) => next.messages = voyage.messages.map(it => requeued(it, id))
    :clear(shelf) => next.messages.retain(it => it.is_queued() or shelf_for(it.status) != shelf)
  }

  next
}

fn charge(edit vouchers: List<Voucher>, amount: Kilobytes, day: Day) {
  claim fails == (amount > valid_on(old vouchers, day))
  claim if succeeds { is_charged(old vouchers, vouchers, amount, day) }

  var wallet = Wallet(vouchers)
  if amount > wallet.usable_on(day) { fail Refusal.not_enough_data }
  _ = wallet.spend(amount, day)
  vouchers = wallet.vouchers
}

// The charge goes by the voyage's messages and not by his list, so none can be paid for twice.
fn download(edit voyage: Voyage, downloads: [Download], today: Day) {
  if not downloads.all(it => it.seen.is_queued()) { fail Refusal.already_done }
  if has_guess(downloads) { fail Refusal.only_a_guess }
  cost = voyage.messages.sum(message => download_for(message, downloads)?.size() else 0)
  charge(edit voyage.vouchers, cost, today)
  voyage.messages = voyage.messages.map(it => download_for(it, downloads)?.outcome(today) else it)
}

fn download_for(message: Message, downloads: [Download]) -> Download? {
  downloads.first_where(it => it.seen == message)
}

fn make_call(edit voyage: Voyage, made: CallMade) {
  proved require voyage.calls.has(made.seen)

  if made.seen.is_made { fail Refusal.already_done }
  if not made.is_on_wifi {
    charge(edit voyage.vouchers, made.minutes * made.rate, made.day)
  }

  at = voyage.calls.find(made.seen) else panic("the call is as he saw it")
  voyage.calls[at] = made.outcome()
}

fn put_voucher(edit vouchers: List<Voucher>, voucher: Voucher) {
  at = vouchers.find_where(it => it.id == voucher.id) else return vouchers.push(voucher)
  vouchers[at] = voucher
}

fn put_call(edit calls: List<Call>, call: Call) {
  at = calls.find_where(it => it.id == call.id) else return calls.push(call)
  if calls[at].is_made { fail Refusal.already_done }
  calls[at] = call
}

// Editing a message doesn't change where it stands.
fn put_message(edit messages: List<Message>, message: Message) {
  at = messages.find_where(it => it.id == message.id) else return messages.push(message)
  messages[at] = Message { ..message, status: messages[at].status }
}

// A harmful proposal is refused outright, so that no warning can be accepted in its place.
fn outcome_if_harmless(proposal: Proposal) -> Voyage {
  claim if succeeds {
    messages_follow(:accept(proposal), proposal.seen.messages, result.messages, proposal.today)
  }

  if not proposal.is_harmless() { fail Refusal.harmful_proposal }
  proposal.outcome()
}

pub fn with_decisions(take voyage: Voyage, decisions: [Decision]) -> Voyage {
  Voyage { ..voyage, messages: voyage.messages.map(message => decided(message, decisions)) }
}

fn decided(message: Message, decisions: [Decision]) -> Message {
  if not message.is_queued() { return message }
  decision = decisions.first_where(it => it.message_id == message.id) else return message
  status: Status = match decision.choice {
    :wait => :waiting
    :skip => :skipped
    :schedule(version, day) => :scheduled(version, day)
  }

  Message { ..message, status }
}

fn got_on_wifi(message: Message, ids: [Int], today: Day) -> Message {
  if not (ids.has(message.id) and message.is_queued()) { return message }
  Message { ..message, status: :downloaded(:full, today) }
}

// Data that a download used isn't given back, since it really was spent.
fn requeued(message: Message, id: Int) -> Message {
  if message.id != id or message.is_queued() { return message }
  Message { ..message, status: :waiting }
}
