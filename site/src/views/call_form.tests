// Counting a call late, for a day that has passed or after a change in another tab, and moving one
// that was missed.
import test_tabs { BrowserTab, css, open_tab, wait }
import ../helpers {
  add_video, at_sea, balances, call_with_bea, call_with_nanay, correct_voucher, enter_call,
  enter_voucher, i_called, march, open_count_form, opened_on, plan_for, question, reopened_after,
  stale_call, stale_record, stored, until, voucher_lines,
}

with test_tabs

// It's 3 March. Liza was promised yesterday, when A ended, and Bea is promised the 10th. Each call
// needs 100 MB.
fn after_missing_liza(on_b: Str) -> BrowserTab {
  tab = at_sea([("A", "100", "2027-03-02"), ("B", on_b, "2027-03-20")])
  enter_call(tab, "Liza", "2027-03-02", "20")
  enter_call(tab, "Bea", "2027-03-10", "20")
  reopened_after(tab, 2)
}

test "a missed call that's counted for today is charged today, and not on the day promised" {
  tab = after_missing_liza("300")
  expect plan_for(tab, "Today")
    == ["Call Liza, 20 min", "100 MB from B", "It was promised for Tue 2 Mar, and is still owed."]

  i_called(tab, "Liza")
  expect question(tab) == ""
  expect voucher_lines(tab)
    == ["Ended yesterday, with 100 MB unused", "200 MB left · ends on Sat 20 Mar"]
  expect tab.is_visible("You talked for 20 min today.")
}

test "a missed call's row says what it takes from other calls, but not what it lacks itself" {
  (on_b, problems) = each(
    ("100", "Takes 20 min from Bea"),
    ("160", "Takes 8 min from Bea"),
    ("50", "There’s only data for 10 min. Takes 10 min from Bea"),
  )

  tab = after_missing_liza("300")
  correct_voucher(tab, "B", on_b)
  tab.click("Go ahead anyway")
  expect tab.texts(css("[data-day='Today'] .problem")).join(" ") == problems
}

test "counting a missed call warns of what another would have had without it" {
  (minutes, left, on_b) = each((20, 0, "0 MB"), (8, 12, "60 MB"))
  tab = after_missing_liza("100")
  expect plan_for(tab, "Today").has("Takes 20 min from Bea")
  i_called(tab, "Liza", minutes: "{minutes}", day: "2027-03-03")
  expect question(tab)
    == "Cut your call with Bea short? Your call with Bea on Wed 10 Mar would lose {minutes} min. "
      + "That leaves {left} of the 20 min that you promised."

  tab.click("Go back")
  expect balances(tab) == ["100 MB"]
  tab.click("Count this call")
  tab.click("Go ahead anyway")
  expect balances(tab) == [on_b]
}

test "a missed call that was on free Wi-Fi raises no question, whatever its day" {
  tab = after_missing_liza("100")
  i_called(tab, "Liza", day: each("2027-03-03", "2027-03-02"), is_on_wifi: true)
  expect question(tab) == "" and balances(tab) == ["100 MB"]
  expect tab.is_visible("All 20 min covered")
}

test "a call that was made on its day, but ran into another's data, names that call" {
  tab = after_missing_liza("100")
  i_called(tab, "Liza", minutes: "30", day: "2027-03-02")
  expect question(tab).contains("Bea on Wed 10 Mar would lose 10 min. That leaves 10 of the 20")
}

test "a call that was made as promised names the call that pays, if its own voucher can't" {
  tab = after_missing_liza("100")
  correct_voucher(tab, "A", "0")
  i_called(tab, "Liza", minutes: "20", day: "2027-03-02")
  expect question(tab).contains("Bea on Wed 10 Mar would lose 20 min. That leaves 0 of the 20")
}

test "a call isn't priced against the others on its own day" {
  tab = at_sea([("B", "100", "2027-03-20")])
  enter_call(tab, "Liza", "2027-03-01", "20")
  enter_call(tab, "Bea", "2027-03-10", "20")
  tab.click("Go ahead anyway")
  expect plan_for(tab, "Today") == ["Call Liza, 20 min", "100 MB from B"]
  i_called(tab, "Liza", minutes: "20", day: "2027-03-01")
  expect question(tab) == "" and balances(tab) == ["0 MB"]
}

test "a call that's counted late asks before it charges the voucher that has ended since" {
  tab = after_missing_liza("100")
  i_called(tab, "Liza", minutes: "20", day: "2027-03-02")
  expect question(tab)
    == "Charge a voucher that has ended? "
      + "Your voucher A has ended, but would pay for this call on Tue 2 Mar 2027."

  tab.click("Go ahead anyway")
  expect voucher_lines(tab)
    == ["Ended yesterday, with 0 MB unused", "100 MB left · ends on Sat 20 Mar"]
  expect tab.is_visible("All 20 min covered")
}

test "a slip in the year is shown to him, and costs nothing once it's corrected" {
  first = at_sea([("A", "100", "2027-03-02"), ("B", "200", "2027-03-20")])
  enter_call(first, "Liza", "2027-03-03", "20")
  tab = reopened_after(first, 2)
  saved = stored(tab)
  i_called(tab, "Liza", minutes: "20", day: "2026-03-03")
  expect question(tab)
    .ends_with("Your voucher A has ended, but would pay for this call on Tue 3 Mar 2026.")
  tab.click("Go back")
  expect stored(tab) == saved

  tab.type("Day", "2027-03-03")
  tab.click("Count this call")
  expect question(tab) == ""
  expect voucher_lines(tab)
    == ["Ended yesterday, with 100 MB unused", "100 MB left · ends on Sat 20 Mar"]
}

test "one question names each ended voucher that would pay, and no other, with any cut" {
  tab = after_missing_liza("100")
  enter_voucher(tab, "Empty", "0", "2027-03-01")
  enter_voucher(tab, "Gift", "10", "2027-03-01")
  enter_voucher(tab, "Old", "500", "2027-02-28")
  i_called(tab, "Liza", minutes: "30", day: "2027-03-01")
  expect question(tab)
    == [
      "Cut your call with Bea short?",
      "Your voucher Gift has ended, but would pay for this call on Mon 1 Mar 2027.",
      "Your voucher A has ended, but would pay for this call on Mon 1 Mar 2027.",
      "Your call with Bea on Wed 10 Mar would lose 8 min.",
      "That leaves 12 of the 20 min that you promised.",
    ].join(" ")
}

test "undoing a call asks, even if the voucher that paid for it has ended" {
  tab = after_missing_liza("300")
  i_called(tab, "Liza", minutes: "20", day: "2027-03-02")
  tab.click("Go ahead anyway")
  tab.click("Undo")
  expect question(tab).ends_with("your call with Liza, and counts its 100 MB as unspent.")
}

fn move_liza(tab: BrowserTab, day: Str) {
  tab.click("Edit call with Liza")
  tab.type("Day", day)
  tab.click("Save call")
}

test "moving a missed call warns of what another would have had without it" {
  tab = after_missing_liza("100")
  saved = stored(tab)
  move_liza(tab, each("2027-03-03", "2027-03-04"))
  expect question(tab)
    == "Cut your call with Bea short? Your call with Bea on Wed 10 Mar would lose 20 min. "
      + "That leaves 0 of the 20 min that you promised."

  tab.click("Go back")
  expect stored(tab) == saved
  tab.click("Save call")
  tab.click("Go ahead anyway")
  expect not tab.has_text(css("#plan"), "still owed")
}

test "a missed call that's moved behind another is the only one named" {
  tab = after_missing_liza("100")
  move_liza(tab, "2027-03-12")
  expect question(tab)
    == "Cut your call with Liza short? Your call with Liza on Fri 12 Mar would lose 20 min. "
      + "That leaves 0 of the 20 min that you promised."
}

test "moving a missed call doesn't warn of what it lacked already" {
  tab = after_missing_liza("100")
  correct_voucher(tab, "B", "50")
  tab.click("Go ahead anyway")
  move_liza(tab, "2027-03-04")
  expect question(tab)
    == "Cut your call with Bea short? Your call with Bea on Wed 10 Mar would lose 10 min. "
      + "That leaves 0 of the 20 min that you promised."
}

test "a missed call is saved with no question if it keeps its day, or there's data for all" {
  (on_b, day) = each(("100", "2027-03-02"), ("200", "2027-03-04"))
  tab = after_missing_liza(on_b)
  move_liza(tab, day)
  expect question(tab) == "" and not tab.is_visible("Save call")
}

fn voice_call_today() -> Call { Call { ..call_with_bea(), kind: :voice, day: march(1) } }

test "a call that another tab has changed to video isn't counted until he opens it again" {
  (tab, other) = (opened_on([until("B", 500, 20)], [voice_call_today()], []), open_tab("/"))
  open_count_form(tab, "Bea")
  other.click("Edit call with Bea")
  other.type("Kind", "Video")
  other.click("Save call")
  tab.click("Count this call")
  expect balances(tab) == ["500 MB"] and tab.is_visible(stale_call)
  tab.click("Cancel")
  open_count_form(tab, "Bea")
  expect tab.texts(css(".data-use")) == ["That’s 100 MB, at 5 MB a minute."]
  tab.click("Count this call")
  expect balances(tab) == ["400 MB"]
}

test "a message that another tab adds doesn't stop a call from being counted" {
  (tab, other) = (opened_on([until("B", 500, 20)], [voice_call_today()], []), open_tab("/"))
  open_count_form(tab, "Bea")
  add_video(other, "Recital", "140")
  tab.click("Count this call")
  expect balances(tab) == ["490 MB"]
}

fn set_voice_rate(tab: BrowserTab, rate: Str) {
  tab.click("Voyage settings")
  tab.type("Voice, per minute", rate)
  tab.click("Save voyage")
}

// He has given 48 min for Bea's call, which is 24 MB, and is reading the warning about Nanay's.
fn warned_about_a_long_call() -> BrowserTab {
  calls = [voice_call_today(), Call { ..call_with_nanay(), id: 2 }]
  tab = opened_on([until("B", 120, 20)], calls, [])
  i_called(tab, "Bea", minutes: "48")
  expect question(tab).starts_with("Cut your call with Nanay short?")
  tab
}

fn shorten_call(tab: BrowserTab, person: Str) {
  tab.click("Edit call with {person}")
  tab.type("Minutes", "19")
  tab.click("Save call")
}

test "a call isn't counted if it or its rate changes while he reads the warning" {
  (tab, other) = (warned_about_a_long_call(), open_tab("/"))
  if each(true, false) { set_voice_rate(other, "0.4") } else { shorten_call(other, "Bea") }
  tab.click("Go ahead anyway")
  expect balances(tab) == ["120 MB"] and tab.is_visible(stale_call)
}

test "a call is still counted if another call changes while he reads the warning" {
  tab = warned_about_a_long_call()
  shorten_call(open_tab("/"), "Nanay")
  tab.click("Go ahead anyway")
  expect balances(tab) == ["96 MB"]
}

test "a rate that changes before he presses is shown in the form, and is the one that's charged" {
  (tab, other) = (opened_on([until("B", 500, 20)], [voice_call_today()], []), open_tab("/"))
  open_count_form(tab, "Bea")
  set_voice_rate(other, "2")
  expect tab.texts(css(".data-use")) == ["That’s 40 MB, at 2 MB a minute."]
  tab.click("Count this call")
  expect balances(tab) == ["460 MB"]
}

test "a call that another tab has counted isn't edited or removed by a form that was left open" {
  call = Call { ..call_with_bea(), day: march(1) }
  (tab, other) = (opened_on([until("B", 200, 20)], [call], []), open_tab("/"))
  tab.click("Edit call with Bea")
  i_called(other, "Bea")
  tab.type("Minutes", "10")
  for button in ["Save call", "Remove"] {
    expect tab.texts(css(".toast")) == []
    tab.click(button)
    expect tab.is_visible(stale_record)
    expect balances(tab) == ["100 MB"] and tab.is_visible("You talked for 20 min today.")
    wait(1m)
  }
}
