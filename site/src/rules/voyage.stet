// All that the seafarer has told the page. Everything else is worked out from this.
import json { Json }
import ./call { Call, CallKind }
import ./message { Message }
import ./sender { Rank, sender_key }
import ./units { Balance, Day, Weight }
import ./wallet { Voucher, valid_on }

// The data that a minute of each kind of call uses.
pub data Rates { video: Weight = 5000, voice: Weight = 500 }

// What the voyage's own form sets.
pub data Route { port: Text, port_day: Day, rates: Rates }

pub data Voyage {
  port: Text,
  port_day: Day,
  rates: Rates = Rates {},
  priced_in: CallKind = :video,
  vouchers: List<Voucher> = [],
  calls: List<Call> = [],
  messages: List<Message> = [],
  // Each is under its sender's key. A sender who isn't here is Usual.
  ranks: Map<Text, Rank> = Map(),
  // What a proposal has to leave of the spare data that lasts past port.
  kept: Balance = 0,
}

Voyage is Json

pub fn Rates.of(self, kind: CallKind) -> Weight {
  claim result == if kind == :video { @video } else { @voice }

  match kind {
    :video => @video
    :voice => @voice
  }
}

pub fn Voyage.route(self) -> Route { Route { port: @port, port_day: @port_day, rates: @rates } }

// The data in a minute of the kind of call that prices are shown in.
pub fn Voyage.price_rate(self) -> Weight { @rates.of(@priced_in) }

pub fn Voyage.rank_of(self, sender: Str) -> Rank { @ranks.get(sender_key(sender)) else :usual }

// Each sender once, by name, as it's written on the first of their messages.
pub fn Voyage.senders(self) -> List<Text> {
  var names = Map<Text, Text>()
  for message in @messages {
    _ = names.get_or_insert(sender_key(message.sender), message.sender)
  }

  names.values().sorted_by(name => sender_key(name))
}

pub fn Voyage.promised_calls(self) -> List<Call> { @calls.filter(call => not call.is_made) }

pub fn Voyage.waiting_messages(self) -> List<Message> {
  @messages.filter(it => it.status == :waiting)
}

pub fn Voyage.without_call(self, id: Int) -> Voyage {
  claim identical(result, Voyage { ..self, calls: result.calls })
  claim every call: Call {
    result.calls.has(call) == (@calls.has(call) and call.id != id)
  }

  Voyage { ..self, calls: @calls.filter(call => call.id != id) }
}

// The data that the promised calls need from this date onward.
pub spec fn Voyage.promised_from(self, date: Day, today: Day) -> Int {
  @calls.sum(call => {
    is_due = not call.is_made and max(call.day, today) >= date
    if is_due { call.minutes * @rates.of(call.kind) } else { 0 }
  })
}

// Says that there's data for every promised call, in terms that owe nothing to the planner.
pub spec fn Voyage.can_keep_promises(self, today: Day) -> Bool {
  every date: Day { @promised_from(date, today) <= valid_on(@vouchers, date) }
}
