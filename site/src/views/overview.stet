// The top of the page: how far it is to port, and what the data on hand is for.
import ../rules/budget { split_on }
import ../ship
import ../words
import ./waterline { Waterline }

pub view Overview() {
  live split = split_on(ship.today, ship.plan, ship.expiring)

  <section class="overview dark" aria-label="Overview">
    <div class="inner">
      <div class="summary">
        <p class="date">"{words.date(ship.today)} · {words.size(@split.total())} on hand"</p>
        <h1>{headline()}</h1>
        <dl>
          <Figure
            fill="fill-calls"
            name="For your calls"
            amount={@split.calls}
            note={calls_note()}
          />
          <Figure
            fill="fill-downloads"
            name="For downloads"
            amount={@split.downloads}
            note={downloads_note()}
          />
          <Figure
            fill="fill-expiring"
            name="Spare, would expire"
            amount={@split.expiring}
            note={worth(@split.expiring)}
          />
          <Figure
            fill="fill-spare"
            name="Spare, lasts past port"
            amount={@split.spare_past_port}
            note={worth(@split.spare_past_port)}
          />
        </dl>
      </div>
      <Waterline/>
    </div>
  </section>
}

view Figure(fill: Literal, name: Str, amount: Int, note: Str) {
  <div>
    <dt><span class="key {fill}"></span>{name}</dt>
    <dd class="amount">{words.size(amount)}</dd>
    <dd class="note">{note}</dd>
  </div>
}

fn headline() -> Text {
  days = ship.voyage.port_day - ship.today
  if days <= 0 { return "In port at {ship.voyage.port}" }
  "{days.with_noun("day", "days")} to {ship.voyage.port}"
}

fn calls_note() -> Text {
  calls = ship.voyage.promised_calls()
  if calls.is_empty() { return "None promised" }
  promised = calls.sum(call => call.minutes)
  missing = calls.sum(call => ship.plan.missing_minutes(call.id))
  if missing == 0 {
    "All {promised} min covered"
  } else {
    "Only {promised - missing} of {promised} min"
  }
}

fn downloads_note() -> Text {
  count = ship.plan.steps.count(step => step.need.purpose is :download(_, _) and step.covered > 0)
  count.with_noun("message", "messages")
}

// Only whole minutes count, as they do for a call.
fn worth(spare: Int) -> Text {
  "{(spare / ship.voyage.price_rate()).with_commas()} min of {ship.voyage.priced_in.name} calls"
}
