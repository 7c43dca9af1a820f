// The messages from home, and where each one stands.
import json { Json }
import ./units { Day, Weight }

// `shrinks_by` is a rough guess at how many times smaller the smaller version is.
pub table MessageKind | label: Str   | shrinks_by: Int {
  photo               | "Photos"     | 8
  voice_note          | "Voice note" | 3
  video               | "Video"      | 5
}

pub type Version = full | smaller

// A message has exactly one of these, so there's no way for it to be in none.
pub type Status =
  | waiting
  | scheduled(version: Version, day: Day)
  | downloaded(version: Version, day: Day)
  | skipped

pub data Message {
  key id: Int,
  sender: Text,
  title: Text,
  kind: MessageKind,
  full_size: Weight,
  smaller_size: Weight,
  status: Status = :waiting,
} where @smaller_size <= @full_size

Message is Json

pub fn Message.size(self, version: Version) -> Weight {
  claim result == if version == :full { @full_size } else { @smaller_size }

  match version {
    :full => @full_size
    :smaller => @smaller_size
  }
}

// Says whether the message is still to be downloaded.
pub fn Message.is_queued(self) -> Bool { @status is :waiting | :scheduled(_, _) }

pub fn Message.is_scheduled_as(self, version: Version) -> Bool {
  @status is :scheduled(chosen, _) and chosen == version
}

// The lists that the page shows.
pub type Shelf = queue | downloaded | skipped

pub table shelf_for(status: Status) -> Shelf {
  :waiting          => :queue
  :scheduled(_, _)  => :queue
  :downloaded(_, _) => :downloaded
  :skipped          => :skipped
}

pub fn on_shelf(messages: [Message], shelf: Shelf) -> List<Message> {
  claim every message in messages {
    result.has(message) == match shelf {
      :queue => message.status is :waiting | :scheduled(_, _)
      :downloaded => message.status is :downloaded(_, _)
      :skipped => message.status == :skipped
    }
  }

  messages.filter(message => shelf_for(message.status) == shelf)
}

pub proof fn every_message_is_on_one_shelf(messages: [Message]) {
  claim messages.size
    == on_shelf(messages, :queue).size
      + on_shelf(messages, :downloaded).size
      + on_shelf(messages, :skipped).size
}

// Guesses the size of the smaller version, rounding up to a tenth of a megabyte.
pub fn guess_smaller_size(kind: MessageKind, full_size: Weight) -> Weight {
  claim result <= full_size

  min(full_size, full_size.ceil_div(kind.shrinks_by * 100) * 100)
}

// Nothing records who entered a size, so any that equals the page's guess counts as one.
pub fn Message.is_guess(self, version: Version) -> Bool {
  version == :smaller and @smaller_size == guess_smaller_size(@kind, @full_size)
}

expect guess_smaller_size(:video, 120_000) == 24_000
expect guess_smaller_size(:photo, 3000) == 400
expect guess_smaller_size(:voice_note, 40) == 40
