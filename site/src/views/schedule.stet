// The plan, a day at a time.
import icons { Icon }
import ../rules/advice { cost_of_missed, outcome_of }
import ../rules/agenda { AgendaDay, agenda }
import ../rules/call { Call }
import ../rules/download { Downloads, due_today, is_batch }
import ../rules/message { Message, Version }
import ../rules/plan { Step }
import ../ship
import ../words
import ./calls { CallMadeButton }
import ./downloading { DownloadAllButton, DownloadButton }
import ./emblems { call_icon, message_icon }
import ./offers { OfferList }

pub view Schedule() {
  <section id="plan" aria-labelledby="plan-title">
    <header><h2 id="plan-title">"Plan by day"</h2></header>
    <ol class="days panel">
      for entry in agenda(ship.voyage, ship.plan, ship.today) { <DayEntry entry={entry}/> }
    </ol>
  </section>
}

view DayEntry(entry: AgendaDay) {
  live is_today = entry.day == ship.today
  live offers = ship.offers.filter(offer => offer.deadline == entry.day)
  live is_port = entry.day == max(ship.today, ship.voyage.port_day)

  <li class="day" class.today={@is_today} data-day={words.day_name(entry.day, ship.today)}>
    <h3>
      {words.day_name(entry.day, ship.today)}
      if entry.day <= ship.today + 1 { " " <small>{words.date(entry.day)}</small> }
    </h3>
    if @is_today and Downloads.of(due_today(ship.plan, ship.today)) is some(due) and is_batch(due) {
      <DownloadAllButton batch={due}/>
    }
    for i, step in entry.steps key i {
      match step.need.purpose {
        :download(message, version) => <DownloadRow
          step={step}
          message={message}
          version={version}
          key={message.id}
        />
        :call(call) => <CallRow step={step} call={call} key={call.id}/>
      }
    }
    for voucher in entry.expiring {
      <div class="entry expiry">
        <span class="dot"><Icon name={icons.hourglass}/></span>
        <div class="names">
          <b>"{words.size(voucher.left)} would expire unused"</b>
          <small>"Last day of {voucher.name}"</small>
        </div>
      </div>
    }
    if not @offers.is_empty() { <OfferList offers={@offers}/> }
    if @is_port {
      <PortRow/>
    } else if @is_today and entry.steps.is_empty() {
      <p class="muted">"Nothing to download today."</p>
    }
  </li>
}

view DownloadRow(step: Step, message: Message, version: Version) {
  live outcome = outcome_of(ship.voyage, message, version, ship.today)

  <div class="entry download">
    <span class="dot"><Icon name={message_icon(message.kind)}/></span>
    <div class="names">
      <b>{message.title}</b>
      if step.covered == 0 {
        <small class="problem">
          "There isn’t {words.size_of(message, version)} left on this day."
        </small>
      } else {
        <small>"{words.version_name(version)} · {payment(step, message, version)}"</small>
      }
      if @outcome is :costs(warning) { <small class="problem">{words.cost(warning)}</small> }
    </div>
    if step.need.day == ship.today and step.covered > 0 {
      <DownloadButton message={message} version={version} class="primary"/>
    }
  </div>
}

// A guess that several vouchers share is given whole, ahead of their parts.
fn payment(step: Step, message: Message, version: Version) -> Text {
  (draws, is_guess) = (words.draws(step.draws), message.is_guess(version))
  if is_guess and step.draws.size > 1 { return "{words.size_of(message, version)}: {draws}" }
  words.about(draws, is_guess)
}

view CallRow(step: Step, call: Call) {
  live cost = cost_of_missed(ship.voyage, call, ship.today)

  <div class="entry call">
    <span class="dot"><Icon name={call_icon(call.kind)}/></span>
    <div class="names">
      <b>"Call {call.person}, {call.minutes} min"</b>
      if step.covered > 0 { <small>{words.draws(step.draws)}</small> }
      if step.missing() > 0 {
        <small class="problem">"There’s only data for {step.covered} min."</small>
      }
      if call.is_missed(ship.today) {
        <small>"It was promised for {words.date(call.day)}, and is still owed."</small>
      }
      if @cost is some(warning) { <small class="problem">{words.cost(warning)}</small> }
    </div>
    if step.need.day == ship.today { <CallMadeButton call={call} class="primary"/> }
  </div>
}

view PortRow() {
  live waiting = ship.voyage.waiting_messages()

  <div class="entry port">
    <span class="dot"><Icon name={icons.anchor}/></span>
    <div class="names">
      <b>"Wi-Fi in {ship.voyage.port}"</b>
      if @waiting.is_empty() {
        <small>"No messages are waiting for it."</small>
      } else {
        total = words.size(@waiting.sum(it => it.full_size))
        <small>
          "{@waiting.size.with_noun("waiting message", "waiting messages")}, {total} at full size"
        </small>
      }
    </div>
  </div>
}
