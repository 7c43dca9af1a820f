// How sizes, days and warnings are put into words.
import locale
import time
import ./rules/message { Message, Version }
import ./rules/refund { Refund }
import ./rules/units { Day }
import ./rules/wallet { Draw }
import ./rules/warning { Backdated, Cut, Warning }

// Every size that can be entered is a whole number of tenths of a megabyte, so this is exact.
pub fn size(kilobytes: Int) -> Text {
  (whole, tenths) = (kilobytes / 1000, kilobytes % 1000 / 100)
  if tenths == 0 { "{whole.with_commas()} MB" } else { "{whole.with_commas()}.{tenths} MB" }
}

pub fn about(figure: Str, is_guess: Bool) -> Text {
  if is_guess { "about {figure}" } else { figure }
}

pub fn size_of(message: Message, version: Version) -> Text {
  about(size(message.size(version)), message.is_guess(version))
}

pub fn capitalized(text: Str) -> Text {
  first = text.first_bytes(1)
  first.upper_ascii() + text[first.size..]
}

// A price is rounded up to whole minutes, unless it's less than one.
pub fn price(seconds: Int) -> Text {
  if seconds < 60 { "{seconds} sec" } else { "{seconds.ceil_div(60).with_commas()} min" }
}

pub fn draws(parts: [Draw]) -> Text {
  parts.map(draw => "{size(draw.amount)} from {draw.voucher_name}").join(" + ")
}

pub table version_name(version: Version) -> Str {
  :full    => "Full size"
  :smaller => "Smaller"
}

const weekdays: List<Text> = ["Mon", "Tue", "Wed", "Thu", "Fri", "Sat", "Sun"]

// Day 0 was a Thursday.
pub fn weekday(day: Day) -> Text { weekdays[(day + 3).floor_mod(7)] }

pub fn date(day: Day) -> Text {
  calendar = time.Date.from_day_number(day)
  "{weekday(day)} {calendar.day} {time.month_names[calendar.month - 1][..3]}"
}

// A date field takes "27" for the year 0027, which mustn't pass for 2027.
pub fn date_with_year(day: Day) -> Text {
  "{date(day)} {time.Date.from_day_number(day).year.zero_pad(4)}"
}

// Names a day at the start of a line. A far-off one has its year, so that a slip in that shows.
pub fn day_name(day: Day, today: Day) -> Text {
  match day - today {
    -1 => "Yesterday"
    0 => "Today"
    1 => "Tomorrow"
    else => if (day - today).abs() <= 180 { date(day) } else { date_with_year(day) }
  }
}

// Names a day in the middle of a sentence.
pub fn when(day: Day, today: Day) -> Text {
  name = day_name(day, today)
  if (day - today).abs() <= 1 { name.lower_ascii() } else { "on {name}" }
}

pub fn deadline(day: Day, today: Day) -> Text {
  match day - today {
    0 => "today"
    1 => "by tomorrow"
    else => "by {date(day)}"
  }
}

// `people` has a name for each call, so one may come twice.
pub fn calls_with(people: [Text]) -> Text {
  "your {if people.size == 1 { "call" } else { "calls" }} with {locale.list(Set.of(people).keys())}"
}

spec fn has_each_once(names: [Text], people: [Text]) -> Bool {
  (every person in people { names.has(person) })
    and every at, name in names { people.has(name) and not names[..at].has(name) }
}

pub fn warning_title(warning: Warning) -> Text {
  // It's the browser that joins the names into a list.
  claim warning.cuts.is_empty() or any locale.list(names, _) returned listed {
    result.contains(listed) and has_each_once(names, warning.cuts.map(cut => cut.call.person))
  }

  if not warning.cuts.is_empty() {
    return "Cut {calls_with(warning.cuts.map(cut => cut.call.person))} short?"
  }

  if not warning.backdated.is_empty() { return "Charge a voucher that has ended?" }
  if warning.refund is not none { return "Undo something that used data?" }
  "Leave a planned download without data?"
}

// The person and the day tell one call from another.
spec fn names_cut(text: Str, cut: Cut, today: Day) -> Bool {
  text.contains("{cut.call.person} {when(cut.call.day, today)} would lose {cut.lost} min")
}

// Says that a text has each call, ended voucher and refund that a warning is about.
pub spec fn tells_of(text: Str, warning: Warning, today: Day) -> Bool {
  (every cut in warning.cuts { names_cut(text, cut, today) })
    and (every it in warning.backdated { text.contains(backdating(it)) })
    and if warning.refund is some(refund) { text.contains(undoing(refund)) }
}

pub fn warning_detail(warning: Warning, today: Day) -> Text {
  claim tells_of(result, warning, today)

  cuts = warning.cuts.map(cut => {
    call = cut.call
    "Your call with {call.person} {when(call.day, today)} would lose {cut.lost} min. "
      + "That leaves {cut.left} of the {call.minutes} min that you promised."
  })

  backdated = warning.backdated.map(backdating)
  stranded = warning.stranded.map(it => "There wouldn’t be enough data for “{it.title}”.")
  refund: List<Text> = if warning.refund is some(it) { [undoing(it)] } else { [] }
  (refund + backdated + cuts + stranded).join("\n")
}

fn backdating(backdated: Backdated) -> Text {
  claim result.contains(backdated.voucher.name) and result.contains(date_with_year(backdated.day))

  day = date_with_year(backdated.day)
  "Your voucher {backdated.voucher.name} has ended, but would pay for this call on {day}."
}

fn undoing(refund: Refund) -> Text {
  claim result.contains(size(refund.amount)) and match refund.purchase {
    :downloads(messages) => every message in messages { result.contains(message.title) }
    :call(call) => result.contains(call.person)
  }

  (what, whose) = match refund.purchase {
    :downloads([message]) => ("download of “{message.title}”", "its")
    :downloads(messages) => {
      ("{messages.size} downloads ({messages.map(it => "“{it.title}”").join(", ")})", "their")
    }
    :call(call) => ("call with {call.person}", "its")
  }

  "This takes back your {what}, and counts {whose} {size(refund.amount)} as unspent."
}

// Says in a few words what a warning is about.
pub fn cost(warning: Warning) -> Text {
  if warning.cuts.is_empty() {
    return "Crowds out {locale.list(warning.stranded.map(it => "“{it.title}”"))}"
  }

  var losses = Map<Text, Int>()
  for cut in warning.cuts { losses.get_or_insert(cut.call.person, 0) += cut.lost }
  "Takes {locale.list(losses.map((person, lost) => "{lost} min from {person}"))}"
}
