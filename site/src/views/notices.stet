// What needs his attention, above everything else.
import icons { Icon }
import locale
import ../rules/advice { in_the_way_of_calls }
import ../rules/call { Call }
import ../rules/change { Decision }
import ../ship
import ../words
import ./expiry_notice { ExpiryNotice }
import ./guidance { NextStep, PortNotice, SampleNotice }

pub view Notices() {
  <div class="notices">
    if ship.is_unreadable {
      <p class="alert danger" role="alert">
        "Your saved voyage couldn’t be read, so this is the sample."
      </p>
    }
    if ship.is_sample { <SampleNotice/> } else { <NextStep/> }
    if ship.today >= ship.voyage.port_day { <PortNotice/> }
    <ShortCallNotice/>
    <ExpiryNotice/>
  </div>
}

// This stays for as long as a call is short. That can come about with no change to warn of, as when
// a download is put off until its voucher has expired.
view ShortCallNotice() {
  live short = ship.voyage.promised_calls().filter(call => ship.plan.missing_minutes(call.id) > 0)

  if not @short.is_empty() {
    in_the_way = in_the_way_of_calls(ship.voyage, ship.today)
    <div class="notice panel short" role="alert">
      <span class="emblem"><Icon name={icons.phone_missed}/></span>
      <div class="names">
        <b>{@short.sorted_by(call => call.day).map(call => shortfall(call)).join(" ")}</b>
        if in_the_way.is_empty() {
          <small>"Add a voucher, or make the call shorter, sooner or voice only."</small>
        } else {
          <small>
            "It would help to let {locale.list(in_the_way.map(it => "“{it.title}”"))} wait."
          </small>
        }
      </div>
      if not in_the_way.is_empty() {
        <button
          class="primary"
          on.click={await ship.make(:decide(in_the_way.map(it => Decision {
            message_id: it.id,
            choice: :wait,
          })))}
        >
          "Put my calls first"
        </button>
      }
    </div>
  }
}

fn shortfall(call: Call) -> Text {
  covered = call.minutes - ship.plan.missing_minutes(call.id)
  "Your call with {call.person} {words.when(call.day, ship.today)} has data for only {covered} of its {call.minutes} min."
}
