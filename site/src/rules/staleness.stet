// Asks of every change whether what he saw has changed since, as it may have in another tab.
import ./change { CallMade, Change }
import ./download { Download, is_batch }
import ./message { Message }
import ./units { Day }
import ./voyage { Voyage }

// What's no longer as he saw it. A record is what a form would save or remove, and the others are
// what he'd count or accept.
pub type Stale = record | call | download | batch | proposal

pub fn find_stale(change: Change, voyage: Voyage, today: Day) -> Stale? {
  match change {
    // A form holds every field of its record, so saving a stale one would undo another tab's work.
    :set_route(_, seen) => unless(voyage.route() == seen, :record)
    :keep(_, seen) => unless(voyage.kept == seen, :record)
    :put_voucher(voucher, seen) =>
      unless(voyage.vouchers.first_where(it => it.id == voucher.id) == seen, :record)
    :remove_voucher(seen) => unless(voyage.vouchers.has(seen), :record)
    :put_call(call, seen) =>
      unless(voyage.calls.first_where(it => it.id == call.id) == seen, :record)
    :cancel_call(seen) => unless(voyage.calls.has(seen), :record)
    :put_message(message, seen) => {
      current = voyage.messages.first_where(it => it.id == message.id)
      unless(current.map(as_entered) == seen.map(as_entered), :record)
    }

    :make_call(made) => unless(voyage.calls.has(made.seen) and has_its_rate(made, voyage), :call)
    :download(downloads) => {
      are_listed = downloads.all(it => voyage.messages.has(it.seen))
      if not is_batch(downloads) { return unless(are_listed, :download) }
      unless(are_listed and downloads.all(it => is_scheduled_by(it, today)), :batch)
    }
    :accept(proposal) => unless(proposal.seen == voyage and proposal.today == today, :proposal)

    // These take no data, and apply to the voyage as it now is.
    :price_in(_) | :rank(_, _) | :decide(_) | :download_on_wifi(_) | :requeue(_) | :clear(_) => none
  }
}

fn unless(is_unchanged: Bool, stale: Stale) -> Stale? {
  if is_unchanged { none } else { stale }
}

// A message's form doesn't show where the message stands, and leaves that alone.
fn as_entered(message: Message) -> Message { Message { ..message, status: :waiting } }

// The rate only matters if the call is still to be charged at it.
fn has_its_rate(made: CallMade, voyage: Voyage) -> Bool {
  made.is_on_wifi or made.seen.is_made or made.rate == voyage.rates.of(made.seen.kind)
}

// A download that was due when he saw it no longer is if the clock has been set back.
fn is_scheduled_by(download: Download, today: Day) -> Bool {
  download.seen.status is :scheduled(version, day) and version == download.version and day <= today
}
