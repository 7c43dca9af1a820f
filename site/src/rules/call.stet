// The calls that the seafarer has promised.
import json { Json }
import ./units { Day }

pub type CallKind = video | voice

// No call lasts longer than a day.
pub const max_minutes = 1440
pub type Minutes = Int where 1 <= it <= max_minutes, "Enter 1 to 1,440 minutes."

pub data Call {
  key id: Int,
  person: Text,
  kind: CallKind,
  day: Day,
  minutes: Minutes,
  is_made: Bool = false,
}

Call is Json
CallKind is Json

pub fn Call.is_missed(self, today: Day) -> Bool { not @is_made and @day < today }
