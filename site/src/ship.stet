// The page's state: the saved logbook, today's date, and the one path by which they change.
import locale
import storage
import time
import extra/undo
import widgets/dialog
import widgets/toasts
import ./rules/change { Change, Refusal }
import ./rules/expiry { expiring_vouchers }
import ./rules/logbook { AlreadyStarted, Entry, Logbook }
import ./rules/plan { Plan }
import ./rules/second_chance
import ./rules/units { Day }
import ./rules/voyage { Route, Voyage }
import ./rules/warning { Warning }
import ./sample { sample_logbook }
import ./words

type Request = change(Change) | undo

// The button is off when there's nothing to undo, so another tab has emptied the history.
data NothingToUndo {}

var history = undo.History<Voyage>.new(max_steps: 50)
var device_day = read_calendar()

live saved = storage.slot(
  "logbook",
  sample_logbook(@device_day),
  area: :unsent,
  on.outside_change: @history.clear(),
)

pub live can_undo = @history.can_undo()
pub live is_unreadable = @saved.is_unreadable
pub live voyage = @saved.value.voyage
pub live is_sample = @saved.value.sample_day is not none
pub live today = @saved.value.today(@device_day)
pub live plan = Plan(@voyage, @today)
pub live expiring = expiring_vouchers(@voyage, @plan, @today)
pub live offers = second_chance.offers(@voyage, @plan, @today)

fn read_calendar() -> Day {
  now = Clock.now()
  (locale.local_date(now) else time.date(now)).day_number()
}

pub fn catch_up_with_calendar() { @device_day = read_calendar() }

task follow_calendar {
  loop {
    await sleep(30s)
    catch_up_with_calendar()
  }
}

// Makes a change, once he's accepted any warning that it calls for. Returns whether it was made.
pub fn make(change: Change) -> ignorable Bool { await carry_out(:change(change)) }

// Undoing can cost a call too, or give back data that's spent, so it passes the same gate.
pub fn undo_last() {
  if await carry_out(:undo) { toasts.show("Your last change is undone.") }
}

fn carry_out(request: Request) -> Bool {
  (await ask_until_done(request)) catch failure {
    reason = match failure {
      Refusal(refusal) => explain(refusal)
      AlreadyStarted(_) => already_started
      NothingToUndo(_) => "Nothing was undone, because the voyage changed in another tab."
    }

    toasts.show(reason, kind: :error)
    false
  }
}

// The warning is worked out again after each answer, in case things changed while he read it.
fn ask_until_done(request: Request) -> Bool {
  var obstacle = attempt(request, Warning {})
  loop {
    warning = obstacle else return true
    if not await accepts(warning, @today) { return false }
    obstacle = attempt(request, warning)
  }
}

// Returns the warning that stopped the request, if there was one.
fn attempt(request: Request, accepted: Warning) -> Warning? {
  // A page that has just woken may have missed another tab's save, which would end its history.
  @saved.read_again()

  before = copy @voyage
  var steps = @history
  entry: Entry = match request {
    :change(change) => :change(change)
    :undo => {
      var earlier = copy before
      if not steps.undo(edit earlier) { fail NothingToUndo {} }
      :go_back(earlier)
    }
  }

  save(entry, accepted) catch Warning(warning) { return warning }
  if request is :change(_) and @voyage != before { steps.record(before) }
  @history = steps
  none
}

// Only this may write to storage, as app.stet claims.
fn save(entry: Entry, accepted: Warning) {
  // A page that has just woken may have yesterday's date, so the calendar is read anew each time.
  claim if succeeds {
    any Logbook.enter(_, entered, day, _) returned _ {
      entered == entry and read_calendar returned day
    }
  }

  day = read_calendar()
  @device_day = day
  @saved.change(book => book.enter(entry, day, accepted))
}

fn accepts(warning: Warning, today: Day) -> Bool {
  // He's said yes, to a question that names all that the warning is about.
  claim if result {
    any dialog.confirm(title, detail, _, _, _) returned true {
      words.warning_title(warning) returned title and words.tells_of(detail, warning, today)
    }
  }

  await dialog.confirm(
    words.warning_title(warning),
    detail: words.warning_detail(warning, today),
    accept: "Go ahead anyway",
    decline: "Go back",
    is_destructive: true,
  )
}

table explain(refusal: Refusal) -> Str {
  :stale(:record)   => "That has changed since you opened it. Open it again to see what’s new."
  :stale(:call)     => "Nothing was counted, since that call or its rate has changed. Open it again to see what’s new."
  :stale(:download) => "Nothing was counted, since that message has changed."
  :stale(:batch)    => "Nothing was counted, since today’s downloads have changed."
  :stale(:proposal) => "Nothing was scheduled, since that proposal is out of date."
  :already_done     => "That’s been done already."
  :only_a_guess     => "That size is only a guess. Press Download now again to give the real one."
  :not_enough_data  => "Your vouchers don’t have enough data for that."
  :harmful_proposal => "Nothing was scheduled, since that would take data that’s spoken for."
}

const already_started = "You’ve already started a voyage in another tab."

pub fn sail_a_day() { save(:sail_a_day, Warning {}) }

pub fn leave_sample(route: Route) {
  begin_anew(:leave_sample(route.port, route.port_day, route.rates))
}

pub fn start_over() -> Bool {
  seen = copy @saved.value
  is_sure = await agrees_to_erase()
  if is_sure { begin_anew(:start_over(sample_logbook(@device_day), seen)) }

  is_sure
}

fn begin_anew(entry: Entry) {
  save(entry, Warning {}) catch failure {
    match failure {
      Refusal(refusal) => return toasts.show(explain(refusal))
      AlreadyStarted(_) => return toasts.show(already_started)
      Warning(warning) => fail warning
    }
  }

  @history.clear()
}

fn agrees_to_erase() -> Bool {
  claim if result { dialog.confirm returned true }

  await dialog.confirm(
    "Erase this voyage?",
    detail: "Its vouchers, calls and messages go for good, and the sample comes back.",
    accept: "Erase it",
    decline: "Keep it",
    is_destructive: true,
  )
}
