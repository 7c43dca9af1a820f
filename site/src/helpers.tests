// Page tests start on Monday 1 March, with the sample voyage. It has 750 MB, of which the calls
// need 345 and the scheduled downloads 47.4, so 357.6 is spare.
import json
import test_tabs { BrowserTab, css, in_row, open_tab, wait }
import ./rules/call { Call }
import ./rules/fixtures { sent, video_call }
import ./rules/logbook { Logbook }
import ./rules/message { Message, Status }
import ./rules/units { Day }
import ./rules/voyage { Voyage }
import ./rules/wallet { Voucher }

// What he's told if something has changed since he saw it.
pub const stale_record = "That has changed since you opened it. Open it again to see what’s new."

pub const stale_call =
  "Nothing was counted, since that call or its rate has changed. Open it again to see what’s new."

pub const stale_download = "Nothing was counted, since that message has changed."
pub const stale_batch = "Nothing was counted, since today’s downloads have changed."

// `choice` is "full", "smaller" or "wait".
pub fn choose(tab: BrowserTab, title: Str, choice: Str) {
  tab.click(css("[aria-label='What to do with {title}'] .{choice}"))
}

// The lines of a choice's button.
pub fn choice_text(tab: BrowserTab, title: Str, choice: Str) -> List<Text> {
  tab.texts(css("[aria-label='What to do with {title}'] .{choice} > span"))
}

pub fn status_of(tab: BrowserTab, title: Str) -> Text {
  tab.texts(in_row(title, css(".message .badge"))).join(", ")
}

// The title and the detail of the question that's being asked.
pub fn question(tab: BrowserTab) -> Text { tab.texts(css("dialog.confirm :is(h2, p)")).join(" ") }

pub fn download(tab: BrowserTab, title: Str) {
  tab.click(css("#messages [aria-label='Download now: {title}']"))
}

pub fn plan_for(tab: BrowserTab, day: Str) -> List<Text> {
  tab.texts(css("[data-day='{day}'] .names > *"))
}

pub fn enter_voucher(tab: BrowserTab, name: Str, size: Str, last_day: Str) {
  tab.click("Add voucher")
  tab.type("Name", name)
  tab.type("Data left", size)
  tab.type("Last day it works", last_day)
  tab.click("Save voucher")
}

pub fn correct_voucher(tab: BrowserTab, name: Str, size: Str) {
  tab.click("Edit {name}")
  tab.type("Data left", size)
  tab.click("Save voucher")
}

pub fn enter_call(tab: BrowserTab, person: Str, day: Str, minutes: Str) {
  tab.click("Add call")
  tab.type("With", person)
  tab.type("Day", day)
  tab.type("Minutes", minutes)
  tab.click("Save call")
}

// What's left on each voucher that hasn't expired.
pub fn balances(tab: BrowserTab) -> List<Text> {
  tab.texts(css("#vouchers li:not(.over) b + small")).map(line => "{line.cut_text(" left").0}")
}

// Fills in the message form, which has to be open, and saves it.
pub fn enter_message(tab: BrowserTab, title: Str, size: Str) {
  tab.type("What is it?", title)
  tab.type("From", "Tatay")
  tab.type("Full size", size)
  tab.click("Save message")
}

pub fn pick_from_menu(tab: BrowserTab, title: Str, item: Str) {
  tab.click("More for {title}")
  tab.click(item)
}

pub fn set_sail(tab: BrowserTab, port: Str, day: Str) {
  tab.click("Start my own")
  tab.type("Next port", port)
  tab.type("Day you arrive", day)
  tab.click("Save voyage")
}

pub fn sail(tab: BrowserTab, days: Int) {
  for _ in 0..days { tab.click("Sail on a day") }
}

// A voyage of his own, with port on 15 March. Each voucher has a name, a size and a last day.
pub fn at_sea(vouchers: [(Str, Str, Str)]) -> BrowserTab {
  tab = open_tab("/")
  set_sail(tab, "Durban", "2027-03-15")
  for (name, size, last_day) in vouchers { enter_voucher(tab, name, size, last_day) }
  tab
}

// A day in March 2027.
pub fn march(date: Int) -> Day { 20_877 + date }

pub fn until(name: Str, megabytes: Int, date: Int) -> Voucher {
  Voucher { id: date, name, left: megabytes * 1000, last_day: march(date) }
}

// The logbook as it's saved in this tab's browser.
pub fn stored(tab: BrowserTab) -> Text? { tab.stored(:unsent, "logbook") }

// Saves as another tab would. A tab that's asleep may not hear of it.
pub fn store(tab: BrowserTab, logbook: Text?, is_heard: Bool = true) {
  tab.store(:unsent, "logbook", logbook, is_heard: is_heard)
}

pub fn store_voyage(
  tab: BrowserTab,
  voyage: Voyage,
  sample_day: Day? = none,
  is_heard: Bool = true,
) {
  store(tab, json.encode(Logbook(voyage, sample_day: sample_day)), is_heard: is_heard)
}

// The same as `at_sea`, for a voyage that would be slow to type in.
pub fn opened_on(vouchers: [Voucher], calls: [Call], messages: [Message]) -> BrowserTab {
  tab = open_tab("/")
  store_voyage(tab, Voyage { port: "Durban", port_day: march(15), vouchers, calls, messages })
  tab
}

pub fn reopened_after(tab: BrowserTab, days: Int) -> BrowserTab { reopened(tab, 24h * days) }

// A test's clock starts at 09:00, so this opens the page 10 s before midnight.
pub fn reopened_before_midnight(tab: BrowserTab) -> BrowserTab { reopened(tab, 15h - 10s) }

// A closed page has no timers to run, which makes the wait quick.
fn reopened(tab: BrowserTab, closed_for: Duration) -> BrowserTab {
  tab.close()
  wait(closed_for)
  open_tab("/")
}

// This follows `reopened_before_midnight`. The page only looks at the calendar every 30 s, so for
// now it's like one that slept through midnight.
pub fn pass_midnight_unnoticed(tab: BrowserTab) {
  wait(15s)
  expect tab.has_text(css(".overview .date"), "Mon 1 Mar ·")
}

pub fn add_video(tab: BrowserTab, title: Str, size: Str, smaller: Str = "") {
  tab.click("Add message")
  tab.type("Kind", "Video")
  tab.type("Smaller version", smaller)
  enter_message(tab, title, size)
}

// The line under each voucher's name, whether it has ended or not.
pub fn voucher_lines(tab: BrowserTab) -> List<Text> { tab.texts(css("#vouchers b + small")) }

// What the notice of an expiry says below the vouchers.
pub fn notice_detail(tab: BrowserTab) -> Text { tab.texts(css(".notice.expiry small")).join("") }

pub fn open_count_form(tab: BrowserTab, person: Str) {
  tab.click(css("#calls [aria-label='I called {person}']"))
}

// Counts a call. The form's own minutes and day stand, unless others are given.
pub fn i_called(
  tab: BrowserTab,
  person: Str,
  minutes: Str? = none,
  day: Str? = none,
  is_on_wifi: Bool = false,
) {
  open_count_form(tab, person)
  if minutes is some(typed) { tab.type("Minutes you talked", typed) }
  if day is some(typed) { tab.type("Day", typed) }
  if is_on_wifi { tab.click("It was on free Wi-Fi") }
  tab.click("Count this call")
}

// A voyage of his own, as the page saved it before it had ranks or an amount to keep.
pub const saved_without_ranks =
  `{"voyage":{"port":"Durban","port_day":20892,"rates":{"video":5000,"voice":500},`
    + `"priced_in":"video","vouchers":[{"id":1,"name":"B","left":300000,"last_day":20897}],`
    + `"calls":[{"id":1,"person":"Bea","kind":"video","day":20887,"minutes":20,"is_made":false}],`
    + `"messages":[{"id":1,"sender":"Bea","title":"Recital","kind":"video","full_size":400000,`
    + `"smaller_size":120000,"status":"waiting"},{"id":2,"sender":"Liza","title":"Roof",`
    + `"kind":"video","full_size":50000,"smaller_size":45000,`
    + `"status":{"scheduled":["full",20879]}}]},"sample_day":null}`

// They're all waiting, and Chat has three of them, so that taking turns matters.
pub fn five_messages() -> List<Message> {
  [
    Message { ..sent(1, "Chat", 30, 10), title: "Meme" },
    Message { ..sent(2, "Chat", 60, 20), title: "Dance" },
    Message { ..sent(3, "Chat", 90, 40), title: "Karaoke" },
    Message { ..sent(4, "Bea", 400, 120), title: "Recital" },
    Message { ..sent(5, "Liza", 50, 45), title: "Roof" },
  ]
}

pub fn call_with_bea() -> Call { Call { ..video_call(1, 20, march(10)), person: "Bea" } }

pub fn call_with_nanay() -> Call { Call { ..call_with_bea(), person: "Nanay" } }

// A video from Bea, of 120 MB. A smaller size of 24 MB is the page's guess.
pub fn with_recital(status: Status, smaller: Int = 30) -> BrowserTab {
  recital = Message { ..sent(1, "Bea", 120, smaller), title: "Recital", status }
  opened_on([until("B", 200, 20)], [], [recital])
}

// The call leaves 200 MB spare, which all lasts past port.
pub fn with_five_waiting() -> BrowserTab {
  opened_on([until("B", 300, 20)], [call_with_bea()], five_messages())
}

pub fn plan_for_me(tab: BrowserTab) { tab.click(css("#messages button", text: "Plan for me")) }

// The title and the version of each message in the proposal.
pub fn proposed(tab: BrowserTab) -> List<Text> {
  (titles, details) = (tab.texts(css(".proposed b")), tab.texts(css(".proposed small")))
  List.filled_by(titles.size, at => "{titles[at]}: {details[at].cut_text(" · ").0}")
}

pub fn totals(tab: BrowserTab) -> List<Text> { tab.texts(css(".totals > *")) }

// These two begin and end at the proposal.
pub fn set_rank(tab: BrowserTab, sender: Str, rank: Str) {
  tab.click("Ranks and what to keep")
  tab.click(css("[aria-label='Rank of {sender}'] button", text: rank))
  tab.click("Proposal")
}

pub fn set_kept(tab: BrowserTab, amount: Str) {
  tab.click("Ranks and what to keep")
  tab.type("Keep past port", amount)
  tab.click("Proposal")
}
