// The forms for promising a call, and for saying that it was made.
import time
import ../rules/call { Call, CallKind, Minutes }
import ../rules/change { CallMade }
import ../ship
import ../words
import ./form { FormButtons, FormDialog, NameField, new_id, to_date }

pub view CallForm(call: Call?, on.close) {
  var id = call?.id else new_id()
  var person = call?.person else ""
  var kind = call?.kind else ship.voyage.priced_in
  var date: time.Date? = call.map(it => to_date(it.day))
  var minutes: Minutes? = call?.minutes

  fn save() {
    (some(day), some(length)) = (@date, @minutes) else return
    saved = Call {
      id: @id,
      person: @person.trim(),
      kind: @kind,
      day: day.day_number(),
      minutes: length,
    }

    if await ship.make(:put_call(saved, call)) { await on.close() }
  }

  <FormDialog
    title={if call is none { "Promise a call" } else { "Edit call" }}
    on.close={on.close()}
  >
    <form on.submit={await save()}>
      <div class="pair">
        <NameField label="With" text={edit @person} placeholder="Nanay"/>
        <label>
          "Kind"
          <select value={edit @kind}>
            <option value="video">"Video"</option>
            <option value="voice">"Voice"</option>
          </select>
        </label>
        <label>
          "Day"
          <input
            required
            type="date"
            min={to_date(min(ship.today, call?.day else ship.today))}
            value={edit @date}
          />
        </label>
        <label>"Minutes" <input required inputmode="numeric" value={edit @minutes}/></label>
      </div>
      <DataUse minutes={@minutes} kind={@kind}/>
      <FormButtons submit="Save call" on.cancel={on.close()}>
        if call is some(seen) {
          <button
            type="button"
            class="ghost danger remove"
            on.click={if await ship.make(:cancel_call(seen)) { await on.close() }}
          >
            "Remove"
          </button>
        }
      </FormButtons>
    </form>
  </FormDialog>
}

// The day starts as today even for an overdue call. Guessing an earlier one could charge a voucher
// that has since expired, and leave him counting on data that he's spent.
pub view CallMadeForm(call: Call, on.close) {
  var minutes: Minutes? = call.minutes
  var date: time.Date? = to_date(ship.today)
  var is_on_wifi = false

  fn count() -> Bool {
    // The call is counted just as he filled it in, whatever was promised.
    spec given = (old @minutes, (old @date).map(it => it.day_number()), old @is_on_wifi)
    claim not result or any ship.make(change) returned true {
      change is :make_call(counted)
        and counted.seen == old call
        and (some(counted.minutes), some(counted.day), counted.is_on_wifi) == given
    }

    (some(day), some(length)) = (@date, @minutes) else return false
    made = CallMade {
      seen: call,
      rate: ship.voyage.rates.of(call.kind),
      minutes: length,
      day: day.day_number(),
      is_on_wifi: @is_on_wifi,
    }

    await ship.make(:make_call(made))
  }

  <FormDialog title="Your call with {call.person}" on.close={on.close()}>
    <form on.submit={if await count() { await on.close() }}>
      <div class="pair">
        <label>
          "Minutes you talked" <input required inputmode="numeric" value={edit @minutes}/>
        </label>
        <label>
          "Day" <input required type="date" max={to_date(ship.today)} value={edit @date}/>
        </label>
      </div>
      <label><input type="checkbox" checked={edit @is_on_wifi}/>"It was on free Wi-Fi"</label>
      if not @is_on_wifi { <DataUse minutes={@minutes} kind={call.kind}/> }
      <FormButtons submit="Count this call" on.cancel={on.close()}></FormButtons>
    </form>
  </FormDialog>
}

view DataUse(minutes: Minutes?, kind: CallKind) {
  live rate = ship.voyage.rates.of(kind)

  <small class="muted data-use">
    if minutes is some(length) {
      "That’s {words.size(length * @rate)}, at {words.size(@rate)} a minute."
    } else {
      "A {kind.name} call uses {words.size(@rate)} a minute."
    }
  </small>
}
