// What to do at each stage: in the sample, at the start of a voyage, and in port.
import icons { Icon }
import ../ship
import ../words
import ./calls { promise_call }
import ./queue { add_message }
import ./vouchers { add_voucher }
import ./voyage_form { edit_voyage, start_voyage }

pub view SampleNotice() {
  <div class="notice panel sample">
    <span class="emblem"><Icon name={icons.compass}/></span>
    <div class="names">
      <b>"See what each message from home costs in calling time."</b>
      <small>"This is a sample voyage, and its date only moves when you sail on."</small>
    </div>
    <button on.click={ship.sail_a_day()}>"Sail on a day"</button>
    <button class="primary" on.click={start_voyage()}>"Start my own"</button>
  </div>
}

// It names one missing thing at a time, in the order that makes the prices mean something.
pub view NextStep() {
  if ship.voyage.vouchers.is_empty() {
    <Step
      text="Begin with the data that you have."
      label="Add my first voucher"
      on.click={add_voucher()}
    />
  } else if ship.voyage.calls.is_empty() and ship.voyage.messages.is_empty() {
    <Step
      text="Next, set data aside for a call that you’ve promised."
      label="Add my first call"
      on.click={promise_call()}
    />
  } else if ship.voyage.messages.is_empty() {
    <Step
      text="Now list what’s waiting from home."
      label="Add my first message"
      on.click={add_message()}
    />
  }
}

view Step(text: Str, label: Str, on.click) {
  <div class="notice panel step">
    <span class="emblem"><Icon name={icons.compass}/></span>
    <div class="names"><b>{text}</b></div>
    <button class="primary" on.click={on.click()}>{label}</button>
  </div>
}

pub view PortNotice() {
  live queued = ship.voyage.messages.filter(message => message.is_queued())

  <div class="notice panel port">
    <span class="emblem"><Icon name={icons.anchor}/></span>
    <div class="names">
      <b>"Welcome to {ship.voyage.port}."</b>
      if @queued.is_empty() {
        <small>"Your queue is empty. Your vouchers and calls carry over to the next voyage."</small>
      } else {
        total = words.size(@queued.sum(message => message.full_size))
        <small>
          "Find some Wi-Fi for the {@queued.size.with_noun("message", "messages")} in your queue, {total} at full size."
        </small>
      }
    </div>
    if not @queued.is_empty() {
      <button
        class="primary"
        on.click={await ship.make(:download_on_wifi(@queued.map(it => it.id)))}
      >
        "I got them on Wi-Fi"
      </button>
    }
    <button on.click={edit_voyage()}>"Set the next port"</button>
  </div>
}
