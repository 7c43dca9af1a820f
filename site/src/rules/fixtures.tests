// Small voyages for the rules' tests. Sizes here are in megabytes, and a minute of video is 5.
import ./call { Call, Minutes }
import ./message { Message, Status }
import ./units { Day }
import ./voyage { Voyage }
import ./wallet { Voucher }

fn megabytes(count: Int) -> Int { count * 1000 }

pub fn voucher(id: Int, size: Int, last_day: Day) -> Voucher {
  Voucher { id, name: "voucher {id}", left: megabytes(size), last_day }
}

pub fn video_call(id: Int, minutes: Minutes, day: Day) -> Call {
  Call { id, person: "person {id}", kind: :video, day, minutes }
}

// Its smaller version is a fifth of the size.
pub fn video(id: Int, size: Int, status: Status = :waiting) -> Message {
  Message {
    id,
    sender: "Liza",
    title: "video {id}",
    kind: :video,
    full_size: megabytes(size),
    smaller_size: megabytes(size) / 5,
    status,
  }
}

// The ship reaches port on day 14.
pub fn voyage_of(vouchers: [Voucher], calls: [Call], messages: [Message]) -> Voyage {
  Voyage { port: "Santos", port_day: 14, vouchers, calls, messages }
}

type SmallDay = Int where 0 <= it <= 5
type SmallSize = Int where 1 <= it <= 40
type SmallMinutes = Int where 1 <= it <= 6

// Generated tests draw these. The ranges are narrow so that dates tie and data runs out.
pub data Sketch {
  vouchers: List<(SmallSize, SmallDay)>,
  calls: List<(SmallMinutes, SmallDay)>,
  messages: List<(SmallSize, SmallDay?)>,
}

pub fn Sketch.voyage(self) -> Voyage {
  var voyage = Voyage { port: "Santos", port_day: 5 }
  for id, (size, last_day) in @vouchers { voyage.vouchers.push(voucher(id, size * 2, last_day)) }
  for id, (minutes, day) in @calls { voyage.calls.push(video_call(id, minutes, day)) }
  for id, (size, booked) in @messages {
    status = if booked is some(day) { Status.scheduled(:full, day) } else { Status.waiting }
    voyage.messages.push(video(id, size, status: status))
  }

  voyage
}
