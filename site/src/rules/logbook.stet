// The gate that every change to a voyage has to pass.
import json { Json }
import ./plan { reservations }
import ./units { Day }
import ./voyage { Voyage }
import ./warning { Warning, is_worse_off }

// Other files can't write `voyage`, so they can only change it through `record`. The sample voyage
// keeps a date of its own, so that it can be sailed a day at a time.
pub type Logbook { pub readonly voyage: Voyage, pub readonly sample_day: Day? }
pub Logbook is Json

pub fn Logbook.new(voyage: Voyage, sample_day: Day? = none) -> Logbook {
  Logbook { voyage, sample_day }
}

// Replaces the voyage with `next`. If that calls for a warning, it fails with the warning, unless
// that's the very one that the seafarer has accepted.
pub fn Logbook.record(edit self, next: Voyage, today: Day, accepted: Warning) fails Warning {
  claim if succeeds {
    every call in next.calls {
      if not call.is_made and is_worse_off(call, old @voyage, next, today) { accepted.names(call) }
    }
  }

  // If the calls could all be made, and he's accepted no cut, then they still can.
  claim if succeeds and accepted.cuts.is_empty() and (old @voyage).can_keep_promises(today) {
    next.can_keep_promises(today)
  }

  claim if succeeds { @voyage == next } else { identical(self, old self) }
  claim if accepted == Warning(old @voyage, next, today) { succeeds }

  warning = Warning(@voyage, next, today)
  if not warning.is_empty() and warning != accepted { fail warning }
  @voyage = next
}

pub fn Logbook.sail_a_day(edit self) {
  claim @voyage == old @voyage

  if @sample_day is some(day) { @sample_day = Day.of(day + 1) else day }
}
