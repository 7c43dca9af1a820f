// The gate that every change to a voyage has to pass.
import json { Json }
import ./change { Change, Refusal, apply }
import ./change_spec { is_about }
import ./refund { refund_of }
import ./units { Day }
import ./voyage { Rates, Voyage }
import ./warning { Warning }
import ./warning_spec { is_warned_of, names_ended_payers, prices_missed_call, prices_moved_call }

// Other files can't write `voyage`, so they can only change it through `enter`. The sample voyage
// keeps a date of its own, so that it can be sailed a day at a time.
pub type Logbook { pub readonly voyage: Voyage, pub readonly sample_day: Day? }
pub Logbook is Json

// All that can happen to a logbook.
pub type Entry =
  | change(Change)
  | go_back(earlier: Voyage)
  | sail_a_day
  | leave_sample(port: Text, port_day: Day, rates: Rates)
  | start_over(fresh: Logbook, seen: Logbook)

// He's leaving or erasing the sample, and another tab has begun a voyage of his own in its place.
pub data AlreadyStarted {}

pub fn Logbook.new(voyage: Voyage, sample_day: Day? = none) -> Logbook {
  Logbook { voyage, sample_day }
}

pub fn Logbook.today(self, device_day: Day) -> Day { @sample_day else device_day }

pub fn Logbook.enter(edit self, entry: Entry, device_day: Day, accepted: Warning)
    fails Warning | Refusal | AlreadyStarted {
  claim if succeeds {
    is_entered(entry, old self, self, device_day, accepted)
  } else {
    identical(self, old self)
  }

  // A change that `apply` allows goes through, unless there's a warning that he hasn't accepted.
  claim if entry is :change(change)
      and apply(old @voyage, change, old @today(device_day)) returns next {
    warning = Warning.of_change(change, old @voyage, next, old @today(device_day))
    succeeds == is_cleared(warning, accepted)
  }

  claim if entry is :go_back(earlier) {
    succeeds == is_cleared(Warning.of_undo(old @voyage, earlier, old @today(device_day)), accepted)
  }

  today = @today(device_day)
  match entry {
    :change(change) => {
      next = apply(@voyage, change, today)
      @record(next, Warning.of_change(change, @voyage, next, today), accepted)
    }
    :go_back(earlier) => @record(earlier, Warning.of_undo(@voyage, earlier, today), accepted)
    :sail_a_day => if @sample_day is not none { @sample_day = Day.of(today + 1) else today }
    :leave_sample(port, port_day, rates) => {
      if @sample_day is none { fail AlreadyStarted {} }
      (@voyage, @sample_day) = (Voyage { port, port_day, rates }, none)
    }
    :start_over(fresh, seen) => {
      // His yes doesn't cover a voyage that another tab has begun or changed since he was asked.
      if @sample_day is none and self != seen {
        if seen.sample_day is not none { fail AlreadyStarted {} }
        fail Refusal.stale(:record)
      }

      self = fresh
    }
  }
}

// What an entry may do to the logbook. Only starting over can take his own voyage off the device's
// date, and only if it's still as it was when he was asked.
spec fn is_entered(
  entry: Entry,
  before: Logbook,
  after: Logbook,
  device_day: Day,
  accepted: Warning,
) -> Bool {
  today = before.sample_day else device_day
  passes_gate = after.sample_day == before.sample_day
    and is_warned_of(before.voyage, after.voyage, today, accepted)
  match entry {
    :change(change) => passes_gate
      and (apply(before.voyage, change, today) returns after.voyage)
      and prices_missed_call(change, before.voyage, after.voyage, today, accepted)
      and prices_moved_call(change, before.voyage, after.voyage, today, accepted)
      and names_ended_payers(change, before.voyage, after.voyage, today, accepted)
      and every call in before.voyage.calls {
        is_about(change, call) or after.voyage.calls.has(call)
      }
    :go_back(earlier) => passes_gate
      and after.voyage == earlier
      and if refund_of(before.voyage, earlier) is some(refund) { accepted.refund == refund }
    :sail_a_day =>
      after.voyage == before.voyage and (before.sample_day is not none or after.sample_day is none)
    :leave_sample(port, port_day, rates) => before.sample_day is not none
      and after.sample_day is none
      and after.voyage == Voyage { port, port_day, rates }
    :start_over(fresh, seen) => after == fresh and (before == seen or before.sample_day is not none)
  }
}

spec fn is_cleared(warning: Warning, accepted: Warning) -> Bool {
  warning == Warning {} or warning == accepted
}

// Replaces the voyage with `next`. If that calls for a warning, it fails with the warning, unless
// that's the very one that the seafarer has accepted.
fn Logbook.record(edit self, next: Voyage, warning: Warning, accepted: Warning) fails Warning {
  claim if succeeds { @voyage == next } else { identical(self, old self) }
  claim succeeds == is_cleared(warning, accepted)

  if not warning.is_empty() and warning != accepted { fail warning }
  @voyage = next
}
