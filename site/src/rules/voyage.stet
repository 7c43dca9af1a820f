// All that the seafarer has told the page. Everything else is worked out from this.
import json { Json }
import ./call { Call, CallKind }
import ./message { Message }
import ./units { Day, Weight }
import ./wallet { Voucher }

// The data that a minute of each kind of call uses.
pub data Rates { video: Weight = 5000, voice: Weight = 500 }

pub data Voyage {
  port: Text,
  port_day: Day,
  rates: Rates = Rates {},
  priced_in: CallKind = :video,
  vouchers: List<Voucher> = [],
  calls: List<Call> = [],
  messages: List<Message> = [],
}

Voyage is Json

pub fn Rates.of(self, kind: CallKind) -> Weight {
  match kind {
    :video => @video
    :voice => @voice
  }
}

pub fn Voyage.message(self, id: Int) -> read Message? {
  @messages.first_where(message => message.id == id)
}

pub fn Voyage.promised_calls(self) -> List<Call> { @calls.filter(call => not call.is_made) }
