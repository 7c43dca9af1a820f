// The promised calls, and how much of each there's data for.
import icons { Icon }
import ../rules/call { Call }
import ../ship
import ../words
import ./call_form { CallForm, CallMadeForm }
import ./emblems { call_icon }

type Editing = nothing | new | existing(Call) | made(Call)

var editing = Editing.nothing

pub fn promise_call() { @editing = :new }

// The form offers today as the day to charge, and a page that has just woken may have yesterday's.
fn count_call(call: Call) {
  ship.catch_up_with_calendar()
  @editing = :made(call)
}

pub view Calls() {
  <section id="calls" aria-labelledby="calls-title">
    <header>
      <h2 id="calls-title">"Promised calls"</h2>
      <button on.click={promise_call()}><Icon name={icons.plus}/>"Add call"</button>
    </header>
    if ship.voyage.calls.is_empty() {
      <p class="blank">"Add the calls that you’ve promised, and their data is set aside first."</p>
    } else {
      <ul class="rows panel">
        for call in ship.voyage.calls.sorted_by(it => (it.is_made, it.day)) {
          <CallRow call={call}/>
        }
      </ul>
    }
    match @editing {
      :nothing => {}
      :new => <CallForm call={none} key={0} on.close={@editing = :nothing}/>
      :existing(call) => <CallForm call={call} key={call.id} on.close={@editing = :nothing}/>
      :made(call) => <CallMadeForm call={call} key={call.id} on.close={@editing = :nothing}/>
    }
  </section>
}

view CallRow(call: Call) {
  <li class.over={call.is_made}>
    <span class="emblem call"><Icon name={call_icon(call.kind)}/></span>
    <div class="names">
      <b>{call.person}</b>
      if call.is_made {
        <small>"You talked for {call.minutes} min {words.when(call.day, ship.today)}."</small>
      } else {
        <Cover call={call}/>
      }
    </div>
    if not call.is_made {
      <CallMadeButton call={call}/>
      <button
        class="ghost icon"
        aria-label="Edit call with {call.person}"
        on.click={@editing = :existing(call)}
      >
        <Icon name={icons.pencil}/>
      </button>
    }
  </li>
}

view Cover(call: Call) {
  live missing = ship.plan.missing_minutes(call.id)
  live covered = call.minutes - @missing

  <small>"{words.day_name(call.day, ship.today)} · {call.minutes} min of {call.kind.name}"</small>
  <div class="meter" aria-hidden="true">
    <span class="fill-calls" style.flex-grow={@covered}></span>
    <span style.flex-grow={@missing}></span>
  </div>
  if @missing == 0 {
    <small>"{words.size(call.minutes * ship.voyage.rates.of(call.kind))} reserved"</small>
  } else {
    <small class="problem">"Data for only {@covered} of {call.minutes} min"</small>
  }
}

pub view CallMadeButton(call: Call, ...button) {
  <button class="small" aria-label="I called {call.person}" on.click={count_call(call)} ...>
    "I called"
  </button>
}
