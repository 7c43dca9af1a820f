// A chart of the data on hand each morning, which falls like a tide as it's used or expires.
import icons { Icon }
import time
import widgets/list_keys
import ../rules/budget { Split, split_on }
import ../rules/plan { due_day }
import ../rules/units { Day }
import ../ship
import ../words
import ./emblems { call_icon }

// The chart runs to the day in port, within these limits.
const min_days_ahead = 6
const max_days_ahead = 20

pub view Waterline() {
  live days_ahead = (ship.voyage.port_day - ship.today).clamp(min_days_ahead, max_days_ahead)
  live tallest = split_on(ship.today, ship.plan, ship.expiring).total()

  // Tab stops at just one column, and the arrow keys go from there to the others.
  var last_focused: Size = 0
  live tab_stop = min(@last_focused, @days_ahead)

  fn follow_key(key: Str) -> Bool {
    move = list_keys.move_for(key, :row) else return false
    at = list_keys.item_after(move, @tab_stop, @days_ahead + 1, :stop, _ => true) else return false
    Window.focus("waterline-{at}")
    true
  }

  <figure class="waterline">
    <figcaption>"Data on hand each morning"</figcaption>
    <ol on.keydown={if follow_key(event.key) { event.prevent_default() }}>
      for day in ship.today..=ship.today + @days_ahead {
        at = day - ship.today
        <Column
          day={day}
          split={split_on(day, ship.plan, ship.expiring)}
          tallest={@tallest}
          id="waterline-{at}"
          tabindex={if at == @tab_stop { 0 } else { -1 }}
          on.focus={@last_focused = at}
        />
      }
    </ol>
  </figure>
}

view Column(day: Day, split: Split, tallest: Int, ...li) {
  live calls = ship.voyage.promised_calls().filter(call => due_day(call.day, ship.today) == day)
  live description = describe(day, split, @calls.map(call => call.person))
  live percent = if tallest == 0 { 0 } else { split.total() * 100 / tallest }

  <li class.today={day == ship.today} data-tip={@description} aria-label={@description} ...>
    <div class="tank">
      <span class="float">
        if day == ship.today {
          <Icon name={icons.ship}/>
        } else if day == ship.voyage.port_day {
          <Icon name={icons.anchor}/>
        }
      </span>
      <div class="water" style.height="{@percent}%">
        <span class="fill-spare" style.flex-grow={split.spare_past_port}></span>
        <span class="fill-expiring" style.flex-grow={split.expiring}></span>
        <span class="fill-downloads" style.flex-grow={split.downloads}></span>
        <span class="fill-calls" style.flex-grow={split.calls}></span>
      </div>
    </div>
    <span class="weekday">{words.weekday(day)[..1]}</span>
    <span class="number-of-day">{time.Date.from_day_number(day).day}</span>
    <span class="call" class.short={@calls.any(call => ship.plan.missing_minutes(call.id) > 0)}>
      if @calls.first() is some(call) { <Icon name={call_icon(call.kind)}/> }
    </span>
  </li>
}

fn describe(day: Day, split: Split, people: [Text]) -> Text {
  on_hand =
    "{words.date(day)}: {words.size(split.total())}, with {words.size(split.calls)} for calls."
  if people.is_empty() { on_hand } else { "{on_hand} It’s the day of {words.calls_with(people)}." }
}
