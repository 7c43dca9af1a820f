// What each change may do to the calls, the vouchers and the messages. `apply` is proved to do just
// this. None of it uses that function's helpers, so a slip in one of those can't be in here too.
import ./call { Call }
import ./change { Change }
import ./download { Download }
import ./message { Message, Status }
import ./sender { sender_key }
import ./units { Day }
import ./voyage { Voyage }
import ./wallet { Voucher, Wallet, is_fairly_spent, valid_on }

// Says that he's editing, removing or counting this very call.
pub spec fn is_about(change: Change, call: Call) -> Bool {
  match change {
    :put_call(edited, _) => edited.id == call.id
    :cancel_call(seen) => seen.id == call.id
    :make_call(made) => made.seen.id == call.id
    else => false
  }
}

// Says that the record which a change would replace, remove or count is still the one that he saw.
// A message's form doesn't show where the message stands, and leaves that alone.
pub spec fn is_as_seen(change: Change, voyage: Voyage) -> Bool {
  match change {
    :set_route(_, seen) =>
      (seen.port, seen.port_day, seen.rates) == (voyage.port, voyage.port_day, voyage.rates)
    :keep(_, seen) => seen == voyage.kept
    :put_voucher(voucher, seen) => voyage.vouchers.first_where(it => it.id == voucher.id) == seen
    :remove_voucher(seen) => voyage.vouchers.has(seen)
    :put_call(call, seen) => voyage.calls.first_where(it => it.id == call.id) == seen
    :cancel_call(seen) => voyage.calls.has(seen)
    :make_call(made) => voyage.calls.has(made.seen)
      and (made.is_on_wifi or made.rate == voyage.rates.of(made.seen.kind))
    :put_message(message, seen) => match (
      voyage.messages.first_where(it => it.id == message.id),
      seen,
    ) {
      (some(current), some(shown)) => is_shown_as(current, shown)
      (none, none) => true
      else => false
    }
    :download(downloads) => downloads.all(it => voyage.messages.has(it.seen))
    :accept(proposal) => proposal.seen == voyage

    // Only a change that takes no data from a voucher belongs here.
    :price_in(_) | :rank(_, _) | :decide(_) | :download_on_wifi(_) | :requeue(_) | :clear(_) => true
  }
}

spec fn is_shown_as(current: Message, shown: Message) -> Bool {
  current == Message { ..shown, status: current.status }
}

pub spec fn calls_follow(change: Change, before: [Call], after: [Call]) -> Bool {
  others = before.filter(call => not is_about(change, call))
  match change {
    :put_call(call, _) => after.has(call)
      and after.filter(it => it.id != call.id) == others
      and after.size == before.size + if before.any(it => it.id == call.id) { 0 } else { 1 }
    :cancel_call(_) => after == others
    :make_call(made) => after.size == before.size and any at in 0..before.size {
      call = before[at]
      counted = Call { ..call, minutes: made.minutes, day: made.day, is_made: true }
      call == made.seen and not call.is_made and after == before.with_item_at(at, counted)
    }
    else => after == before
  }
}

// Data only leaves a voucher for a download or a call, or when he edits that voucher himself.
pub spec fn vouchers_follow(change: Change, voyage: Voyage, after: [Voucher], today: Day) -> Bool {
  before = voyage.vouchers
  match change {
    :put_voucher(voucher, _) => after.has(voucher)
      and after.filter(it => it.id != voucher.id) == before.filter(it => it.id != voucher.id)
      and after.size == before.size + if before.any(it => it.id == voucher.id) { 0 } else { 1 }
    :remove_voucher(seen) => after == before.filter(it => it.id != seen.id)
    :download(downloads) => is_charged(before, after, cost_of(downloads, voyage.messages), today)
    :make_call(made) if not made.is_on_wifi =>
      is_charged(before, after, made.minutes * made.rate, made.day)
    else => after == before
  }
}

// Each message that he downloads costs its size once, however often he lists it.
pub spec fn cost_of(downloads: [Download], messages: [Message]) -> Int {
  messages.sum(message => match downloads.first_where(it => it.seen == message) {
    some(download) => download.real_size else message.size(download.version)
    none => 0
  })
}

pub spec fn has_distinct_ids(messages: [Message]) -> Bool {
  every later in 0..messages.size {
    every earlier in 0..later { messages[earlier].id != messages[later].id }
  }
}

// Says that this one message was downloaded, and that the vouchers lost its size.
pub spec fn counts_just(only: Download, before: Voyage, after: Voyage, today: Day) -> Bool {
  size = only.real_size else only.seen.size(only.version)
  is_charged(before.vouchers, after.vouchers, size, today) and any at in 0..before.messages.size {
    before.messages[at] == only.seen
      and after.messages == before.messages.with_item_at(at, as_downloaded(only, today))
  }
}

// Says that a message is as he saw it, and is scheduled in that version for today or earlier.
pub spec fn is_still_due(download: Download, voyage: Voyage, today: Day) -> Bool {
  voyage.messages.has(download.seen)
    and download.seen.status is :scheduled(version, day)
    and version == download.version
    and day <= today
}

// Says that exactly this amount was taken from the vouchers, by the wallet's rules.
pub spec fn is_charged(before: [Voucher], after: [Voucher], amount: Int, day: Day) -> Bool {
  is_fairly_spent(Wallet(before).vouchers, after, day)
    and valid_on(after, day) == valid_on(before, day) - amount
}

pub spec fn settings_follow(change: Change, before: Voyage, after: Voyage) -> Bool {
  route = if change is :set_route(entered, _) {
    (entered.port, entered.port_day, entered.rates)
  } else {
    (before.port, before.port_day, before.rates)
  }

  (after.port, after.port_day, after.rates) == route
    and after.priced_in == if change is :price_in(kind) { kind } else { before.priced_in }
    and after.kept == (if change is :keep(amount, _) { amount } else { before.kept })
    and ranks_follow(change, before, after)
}

// A rank goes to every name with that sender's key, and to no other.
spec fn ranks_follow(change: Change, before: Voyage, after: Voyage) -> Bool {
  :rank(sender, rank) = change else return after.ranks == before.ranks
  ranked = sender_key(sender)
  every key: Text {
    (after.ranks.get(key) else :usual)
      == if key == ranked { rank } else { before.ranks.get(key) else :usual }
  }
}

pub spec fn messages_follow(
  change: Change,
  before: [Message],
  after: [Message],
  today: Day,
) -> Bool {
  match change {
    :put_message(entered, _) => if before.find_where(it => it.id == entered.id) is some(at) {
      after == before.with_item_at(at, Message { ..entered, status: before[at].status })
    } else {
      after == before + [entered]
    }
    :download(downloads) => after == before.map(it => after_downloads(downloads, it, today))
    :clear(:downloaded) => after == before.filter(it => it.status is not :downloaded(_, _))
    :clear(:skipped) => after == before.filter(it => it.status != :skipped)
    else => after == before.map(it => Message { ..it, status: status_after(change, it, today) })
  }
}

spec fn after_downloads(downloads: [Download], message: Message, today: Day) -> Message {
  download = downloads.first_where(it => it.seen == message) else return message
  as_downloaded(download, today)
}

spec fn as_downloaded(download: Download, today: Day) -> Message {
  downloaded = Message { ..download.seen, status: :downloaded(download.version, today) }
  if download.real_size is some(size) {
    Message { ..downloaded, smaller_size: size }
  } else {
    downloaded
  }
}

spec fn status_after(change: Change, message: Message, today: Day) -> Status {
  match change {
    :decide(decisions) if is_owed(message) => {
      match decisions.first_where(it => it.message_id == message.id)?.choice {
        some(:wait) => :waiting
        some(:skip) => :skipped
        some(:schedule(version, day)) => :scheduled(version, day)
        none => message.status
      }
    }
    :accept(proposal) if is_owed(message) => {
      listed = proposal.downloads.first_where(it => it.pick.message.id == message.id)
        else return message.status
      :scheduled(listed.pick.version, listed.day)
    }
    :download_on_wifi(ids) if is_owed(message) and ids.has(message.id) => :downloaded(:full, today)
    :requeue(id) if id == message.id and not is_owed(message) => :waiting
    else => message.status
  }
}

// Says that a message is still to be downloaded.
pub spec fn is_owed(message: Message) -> Bool {
  message.status is not :downloaded(_, _) and message.status != :skipped
}

// Says that he chose to skip this very message, or entered it as skipped.
pub spec fn is_skip_of(change: Change, message: Message) -> Bool {
  match change {
    :decide(decisions) => decisions.any(it => it.message_id == message.id and it.choice == :skip)
    :put_message(entered, _) => entered == message
    else => false
  }
}

// The only reasons for which a change is refused.
pub spec fn may_refuse(change: Change, voyage: Voyage, today: Day) -> Bool {
  if not is_as_seen(change, voyage) { return true }
  match change {
    :download(downloads) => cost_of(downloads, voyage.messages) > valid_on(voyage.vouchers, today)
      or any it in downloads {
        not is_owed(it.seen)
          or (downloads.size > 1 and not is_still_due(it, voyage, today))
          or (it.real_size is none and it.seen.is_guess(it.version))
      }
    :make_call(made) => made.seen.is_made
      or (not made.is_on_wifi and made.minutes * made.rate > valid_on(voyage.vouchers, made.day))
    :put_call(edited, _) => voyage.calls.any(call => call.id == edited.id and call.is_made)
    :accept(proposal) => proposal.today != today or not proposal.is_harmless()
    else => false
  }
}
