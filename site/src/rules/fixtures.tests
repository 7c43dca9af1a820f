// Small voyages for the rules' tests. Sizes here are in megabytes, and a minute of video is 5.
import ./call { Call, CallKind, Minutes }
import ./change { CallMade, Change }
import ./download { Download }
import ./message { Message, Status, Version }
import ./sender { Rank }
import ./units { Day, Weight }
import ./voyage { Rates, Voyage }
import ./wallet { Voucher }

fn megabytes(count: Int) -> Int { count * 1000 }

pub fn voucher(id: Int, size: Int, last_day: Day) -> Voucher {
  Voucher { id, name: "voucher {id}", left: megabytes(size), last_day }
}

pub fn video_call(id: Int, minutes: Minutes, day: Day) -> Call {
  Call { id, person: "person {id}", kind: :video, day, minutes }
}

// Its smaller version is a fifth of the size, which is what the page would guess.
pub fn video(id: Int, size: Int, status: Status = :waiting) -> Message {
  Message {
    id,
    sender: "Liza",
    title: "video {id}",
    kind: :video,
    full_size: megabytes(size),
    smaller_size: megabytes(size) / 5,
    status,
  }
}

pub fn sent(id: Int, sender: Str, full: Int, smaller: Int) -> Message {
  Message { ..video(id, full), sender, smaller_size: megabytes(smaller) }
}

// What Download now asks for.
pub fn download_now(seen: Message, version: Version, real_size: Weight? = none) -> Change {
  :download([Download { seen, version, real_size }])
}

// The same, where any guess turns out to be right.
pub fn download_of(message: Message, version: Version) -> Change {
  real_size = if message.is_guess(version) { some(message.smaller_size) } else { none }
  download_now(message, version, real_size: real_size)
}

// What I called asks for, at the rate that its form shows.
pub fn call_made(voyage: Voyage, seen: Call, minutes: Minutes, day: Day) -> CallMade {
  CallMade { seen, rate: voyage.rates.of(seen.kind), minutes, day }
}

// The ship reaches port on day 14.
pub fn voyage_of(vouchers: [Voucher], calls: [Call], messages: [Message]) -> Voyage {
  Voyage { port: "Santos", port_day: 14, vouchers, calls, messages }
}

pub type SmallDay = Int where 0 <= it <= 5
pub type SmallSize = Int where 1 <= it <= 40
pub type SmallMinutes = Int where 1 <= it <= 6

type Today = Int where 0 <= it <= 2
type Standing = waiting | scheduled(SmallDay) | scheduled_smaller(SmallDay) | downloaded | skipped
type Promise = video | voice | made

// Generated tests draw these. The ranges are narrow so that dates tie and data runs out. Some of it
// can be in the past, and a minute of voice is 2 MB so that it matters too.
pub data Sketch {
  today: Today,
  vouchers: List<(SmallSize, SmallDay)>,
  calls: List<(SmallMinutes, SmallDay, Promise)>,
  messages: List<(SmallSize, Standing)>,
}

pub fn Sketch.voyage(self) -> Voyage {
  var voyage = Voyage { port: "Santos", port_day: 5, rates: Rates { voice: 2000 } }
  for id, (size, last_day) in @vouchers { voyage.vouchers.push(voucher(id, size * 2, last_day)) }
  for id, (minutes, day, promise) in @calls {
    kind = if promise == :voice { CallKind.voice } else { CallKind.video }
    voyage.calls.push(Call { id, person: "Liza", kind, day, minutes, is_made: promise == :made })
  }

  for id, (size, standing) in @messages {
    voyage.messages.push(video(id, size, status: status_for(standing)))
  }

  voyage
}

table status_for(standing: Standing) -> Status {
  :waiting                => :waiting
  :scheduled(day)         => :scheduled(:full, day)
  :scheduled_smaller(day) => :scheduled(:smaller, day)
  :downloaded             => :downloaded(:full, 0)
  :skipped                => :skipped
}

type Sender = bea | bea_in_capitals | liza | chat
type Tens = Int where 0 <= it <= 8
type FewVouchers = List<(SmallSize, SmallDay)> where it.size <= 3
type FewCalls = List<(SmallMinutes, SmallDay, Promise)> where it.size <= 3
type FewMessages = List<(SmallSize, Standing)> where it.size <= 3
type Waiting = List<(Sender, SmallMinutes, Tens)> where 2 <= it.size <= 9

// A sketch with more waiting than promised, from ranked senders, and with data that lasts past
// port. Each of `waiting` has its smaller size, and what the full size adds to that.
pub data Backlog {
  today: Today,
  port_day: SmallDay,
  vouchers: FewVouchers,
  calls: FewCalls,
  messages: FewMessages,
  waiting: Waiting,
  ranks: (Rank, Rank, Rank),
  past_port: Tens,
  kept: Tens,
}

pub fn Backlog.voyage(self) -> Voyage {
  sketch = Sketch { today: @today, vouchers: @vouchers, calls: @calls, messages: @messages }
  var voyage = Voyage { ..sketch.voyage(), port_day: @port_day + 1, kept: megabytes(@kept * 5) }
  voyage.vouchers.push(voucher(voyage.vouchers.size, @past_port * 10, 9))
  (voyage.ranks["bea"], voyage.ranks["liza"], voyage.ranks["chat"]) = @ranks
  for (sender, size, extra) in @waiting {
    voyage.messages.push(
      sent(voyage.messages.size, name_of(sender), size * 3 + extra * 2, size * 3)
    )
  }

  voyage
}

table name_of(sender: Sender) -> Str {
  :bea             => "Bea"
  :bea_in_capitals => " BEA"
  :liza            => "Liza"
  :chat            => "Chat"
}

// What the promised calls need from this date onward.
pub fn promised_from(voyage: Voyage, date: Day, today: Day) -> Int {
  voyage.calls
    .filter(call => not call.is_made and max(call.day, today) >= date)
    .sum(call => call.minutes * voyage.rates.of(call.kind))
}
