// What each change may do to the calls, the vouchers and the messages. `apply` is proved to do just
// this. None of it uses that function's helpers, so a slip in one of those can't be in here too.
import ./batch { Due }
import ./call { Call }
import ./change { Change }
import ./message { Message, Status }
import ./sender { sender_key }
import ./units { Day }
import ./voyage { Voyage }
import ./wallet { Voucher, Wallet, is_fairly_spent, lasting }

// Says that he's editing, removing or counting this very call.
pub spec fn is_about(change: Change, call: Call) -> Bool {
  match change {
    :put_call(edited, _) => edited.id == call.id
    :cancel_call(seen) => seen.id == call.id
    :make_call(made) => made.seen.id == call.id
    else => false
  }
}

// Says that the record which a change would replace, remove or count is still the one that he saw.
// A message's form doesn't show where the message stands, and leaves that alone.
pub spec fn is_as_seen(change: Change, voyage: Voyage) -> Bool {
  match change {
    :set_route(_, seen) =>
      (seen.port, seen.port_day, seen.rates) == (voyage.port, voyage.port_day, voyage.rates)
    :keep(_, seen) => seen == voyage.kept
    :put_voucher(voucher, seen) => voyage.vouchers.first_where(it => it.id == voucher.id) == seen
    :remove_voucher(seen) => voyage.vouchers.has(seen)
    :put_call(call, seen) => voyage.calls.first_where(it => it.id == call.id) == seen
    :cancel_call(seen) => voyage.calls.has(seen)
    :make_call(made) => voyage.calls.has(made.seen)
      and (made.is_on_wifi or made.rate == voyage.rates.of(made.seen.kind))
    :put_message(message, seen) => match (
      voyage.messages.first_where(it => it.id == message.id),
      seen,
    ) {
      (some(current), some(shown)) => is_shown_as(current, shown)
      (none, none) => true
      else => false
    }
    :download(seen, _) => voyage.messages.has(seen)
    :download_measured(measured) => voyage.messages.has(measured.seen)
    :download_all(batch) => batch.all(due => voyage.messages.has(due.seen))
    :accept(proposal) => proposal.seen == voyage

    // Only a change that takes no data from a voucher belongs here.
    :price_in(_) | :rank(_, _) | :decide(_) | :download_on_wifi(_) | :requeue(_) | :clear(_) => true
  }
}

spec fn is_shown_as(current: Message, shown: Message) -> Bool {
  current == Message { ..shown, status: current.status }
}

pub spec fn calls_follow(change: Change, before: [Call], after: [Call]) -> Bool {
  others = before.filter(call => not is_about(change, call))
  match change {
    :put_call(call, _) => after.has(call)
      and after.filter(it => it.id != call.id) == others
      and after.size == before.size + if before.any(it => it.id == call.id) { 0 } else { 1 }
    :cancel_call(_) => after == others
    :make_call(made) => after.size == before.size and any at in 0..before.size {
      call = before[at]
      counted = Call { ..call, minutes: made.minutes, day: made.day, is_made: true }
      call == made.seen and not call.is_made and after == before.with_item_at(at, counted)
    }
    else => after == before
  }
}

// Data only leaves a voucher for a download or a call, or when he edits that voucher himself.
pub spec fn vouchers_follow(change: Change, voyage: Voyage, after: [Voucher], today: Day) -> Bool {
  before = voyage.vouchers
  match change {
    :put_voucher(voucher, _) => after.has(voucher)
      and after.filter(it => it.id != voucher.id) == before.filter(it => it.id != voucher.id)
      and after.size == before.size + if before.any(it => it.id == voucher.id) { 0 } else { 1 }
    :remove_voucher(seen) => after == before.filter(it => it.id != seen.id)
    :download(seen, version) => is_charged(before, after, seen.size(version), today)
    :download_measured(measured) => is_charged(before, after, measured.size, today)
    :download_all(batch) => is_charged(before, after, cost_of(batch, voyage.messages), today)
    :make_call(made) if not made.is_on_wifi =>
      is_charged(before, after, made.minutes * made.rate, made.day)
    else => after == before
  }
}

// Each message that's in the batch costs its size once, however often it's listed.
pub spec fn cost_of(batch: [Due], messages: [Message]) -> Int {
  messages.sum(message => match batch.first_where(due => due.seen == message) {
    some(due) => due.real_size else message.size(due.version)
    none => 0
  })
}

// Says that a message is as he saw it, and is scheduled in that version for today or earlier.
pub spec fn is_still_due(due: Due, voyage: Voyage, today: Day) -> Bool {
  voyage.messages.has(due.seen)
    and due.seen.status is :scheduled(version, day)
    and version == due.version
    and day <= today
}

// Says that exactly this amount was taken from the vouchers, by the wallet's rules.
pub spec fn is_charged(before: [Voucher], after: [Voucher], amount: Int, day: Day) -> Bool {
  is_fairly_spent(Wallet(before).vouchers, after, day)
    and lasting(after, day) == lasting(before, day) - amount
}

pub spec fn settings_follow(change: Change, before: Voyage, after: Voyage) -> Bool {
  route = if change is :set_route(entered, _) {
    (entered.port, entered.port_day, entered.rates)
  } else {
    (before.port, before.port_day, before.rates)
  }

  (after.port, after.port_day, after.rates) == route
    and after.priced_in == if change is :price_in(kind) { kind } else { before.priced_in }
    and after.kept == (if change is :keep(amount, _) { amount } else { before.kept })
    and ranks_follow(change, before, after)
}

// A rank goes to every name with that sender's key, and to no other.
spec fn ranks_follow(change: Change, before: Voyage, after: Voyage) -> Bool {
  :rank(sender, rank) = change else return after.ranks == before.ranks
  ranked = sender_key(sender)
  every key: Text {
    (after.ranks.get(key) else :usual)
      == if key == ranked { rank } else { before.ranks.get(key) else :usual }
  }
}

pub spec fn messages_follow(
  change: Change,
  before: [Message],
  after: [Message],
  today: Day,
) -> Bool {
  match change {
    :put_message(entered, _) => if before.find_where(it => it.id == entered.id) is some(at) {
      after == before.with_item_at(at, Message { ..entered, status: before[at].status })
    } else {
      after == before + [entered]
    }
    :download(seen, version) => any at in 0..before.size {
      downloaded = Message { ..seen, status: :downloaded(version, today) }
      before[at] == seen and is_owed(seen) and after == before.with_item_at(at, downloaded)
    }
    :download_measured(measured) => any at in 0..before.size {
      downloaded = Message {
        ..measured.seen,
        smaller_size: measured.size,
        status: :downloaded(:smaller, today),
      }

      before[at] == measured.seen
        and is_owed(before[at])
        and after == before.with_item_at(at, downloaded)
    }
    :download_all(batch) => after == before.map(it => after_batch(batch, it, today))
    :clear(:downloaded) => after == before.filter(it => it.status is not :downloaded(_, _))
    :clear(:skipped) => after == before.filter(it => it.status != :skipped)
    else => after == before.map(it => Message { ..it, status: status_after(change, it, today) })
  }
}

spec fn after_batch(batch: [Due], message: Message, today: Day) -> Message {
  due = batch.first_where(it => it.seen == message) else return message
  downloaded = Message { ..message, status: :downloaded(due.version, today) }
  if due.real_size is some(size) {
    Message { ..downloaded, smaller_size: size }
  } else {
    downloaded
  }
}

spec fn status_after(change: Change, message: Message, today: Day) -> Status {
  match change {
    :decide(decisions) if is_owed(message) => {
      match decisions.first_where(it => it.message_id == message.id)?.choice {
        some(:wait) => :waiting
        some(:skip) => :skipped
        some(:schedule(version, day)) => :scheduled(version, day)
        none => message.status
      }
    }
    :accept(proposal) if is_owed(message) => {
      listed = proposal.downloads.first_where(it => it.pick.message.id == message.id)
        else return message.status
      :scheduled(listed.pick.version, listed.day)
    }
    :download_on_wifi(ids) if is_owed(message) and ids.has(message.id) => :downloaded(:full, today)
    :requeue(id) if id == message.id and not is_owed(message) => :waiting
    else => message.status
  }
}

// Says that a message is still to be downloaded.
pub spec fn is_owed(message: Message) -> Bool {
  message.status is not :downloaded(_, _) and message.status != :skipped
}

// Says that he chose to skip this very message, or entered it as skipped.
pub spec fn is_skip_of(change: Change, message: Message) -> Bool {
  match change {
    :decide(decisions) => decisions.any(it => it.message_id == message.id and it.choice == :skip)
    :put_message(entered, _) => entered == message
    else => false
  }
}

// The only reasons for which a change is refused.
pub spec fn may_refuse(change: Change, voyage: Voyage, today: Day) -> Bool {
  if not is_as_seen(change, voyage) { return true }
  match change {
    :download(seen, version) => not is_owed(seen)
      or seen.is_guess(version)
      or seen.size(version) > lasting(voyage.vouchers, today)
    :download_measured(measured) =>
      not is_owed(measured.seen) or measured.size > lasting(voyage.vouchers, today)
    :download_all(batch) => cost_of(batch, voyage.messages) > lasting(voyage.vouchers, today)
      or any due in batch {
        not is_still_due(due, voyage, today)
          or (due.real_size is none and due.seen.is_guess(due.version))
      }
    :make_call(made) => made.seen.is_made
      or (not made.is_on_wifi and made.minutes * made.rate > lasting(voyage.vouchers, made.day))
    :put_call(edited, _) => voyage.calls.any(call => call.id == edited.id and call.is_made)
    :accept(proposal) => proposal.today != today or not proposal.is_harmless()
    else => false
  }
}
