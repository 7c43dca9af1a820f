import test_tabs { BrowserTab, css, open_blank_tab, open_tab }
import ./helpers {
  balances, choose, correct_voucher, download, enter_call, enter_message, enter_voucher, i_called,
  open_count_form, opened_on, pass_midnight_unnoticed, pick_from_menu, question,
  reopened_before_midnight, saved_without_ranks, set_sail, stale_download, status_of, store, stored,
  until, with_recital,
}
import ./rules/fixtures { sent }
import ./rules/message { Message }

with test_tabs

test "undo takes back one change at a time, and gives the data back" {
  tab = open_tab("/")
  expect tab.is_disabled("Undo")
  choose(tab, "Miggy’s first steps", "smaller")
  download(tab, "Miggy’s first steps")
  expect balances(tab)[0] == "169 MB"
  tab.click("Undo")
  tab.click("Go ahead anyway")
  expect balances(tab)[0] == "200 MB"
  expect status_of(tab, "Miggy’s first steps").starts_with("Scheduled")
  tab.click("Undo")
  expect status_of(tab, "Miggy’s first steps") == "Waiting" and tab.is_disabled("Undo")
}

test "undo goes back 50 changes, and no further" {
  set_time_limit(2m)
  tab = with_recital(:waiting)
  for at in 0..51 {
    tab.click(if at % 2 == 0 { "voice calls" } else { "video calls" })
  }

  for _ in 0..50 {
    expect tab.is_enabled("Undo")
    tab.click("Undo")
  }

  expect tab.is_disabled("Undo")
  expect tab.texts(css(".pricing [aria-pressed=true]")) == ["voice calls"]
}

test "undo names the download or the call whose data it would give back, and can be declined" {
  tab = open_tab("/")
  i_called(tab, "Liza", minutes: "42")
  download(tab, "Sunday lunch")
  tab.click("Undo")
  expect question(tab)
    == "Undo something that used data? "
      + "This takes back your download of “Sunday lunch”, and counts its 7 MB as unspent."

  tab.click("Go back")
  expect balances(tab) == ["0 MB", "233 MB", "300 MB"]
  tab.click("Undo")
  tab.click("Go ahead anyway")
  tab.click("Undo")
  expect question(tab).ends_with("your call with Liza, and counts its 210 MB as unspent.")
  tab.click("Go ahead anyway")
  expect balances(tab) == ["200 MB", "250 MB", "300 MB"] and tab.is_disabled("Undo")
}

test "undo doesn't ask about what was on Wi-Fi, or about a voucher that he corrected" {
  tab = open_tab("/")
  pick_from_menu(tab, "Recognition Day", "I got it on Wi-Fi")
  i_called(tab, "Nanay", is_on_wifi: true)
  correct_voucher(tab, "Mission card", "100")
  for _ in 0..3 {
    tab.click("Undo")
    expect question(tab) == ""
  }

  expect balances(tab) == ["200 MB", "250 MB", "300 MB"] and tab.is_disabled("Undo")
}

test "a yes to undoing a download doesn't undo what another tab has done since" {
  (tab, other) = (open_tab("/"), open_tab("/"))
  download(tab, "Sunday lunch")
  tab.click("Undo")
  download(other, "The new roof")
  tab.click("Go ahead anyway")
  expect balances(tab) == ["155 MB", "250 MB", "300 MB"]
}

const nothing_undone = "Nothing was undone, because the voyage changed in another tab."

test "if another tab empties Undo under its question, he's told that nothing was undone" {
  messages = [
    Message { ..sent(1, "Bea", 140, 30), title: "Recital" },
    Message { ..sent(2, "Liza", 10, 3), title: "Lunch" },
  ]

  (tab, other) = (opened_on([until("B", 200, 20)], [], messages), open_tab("/"))
  choose(tab, "Recital", "full")
  download(tab, "Recital")
  tab.click("Undo")
  pick_from_menu(other, "Lunch", "Skip it")
  tab.click("Go ahead anyway")
  expect tab.is_visible(nothing_undone) and tab.is_disabled("Undo")
  expect balances(tab) == ["60 MB"]
  tab.click("Downloaded (1)")
  expect tab.texts(css(".message h3")) == ["Recital"]
  tab.click("Skipped (1)")
  expect tab.texts(css(".message h3")) == ["Lunch"]
}

type Undone = download | call | choice
type Elsewhere = nothing | skip | new_voucher | own_download | next_day

// The other browser stands for a tab whose saves this one may or may not hear of.
test "he's told that a change is undone just if it is, whatever another tab has done" {
  set_time_limit(2m)
  (undone, elsewhere, is_heard) = (each(Undone.all), each(Elsewhere.all), each(true, false))
  (tab, other) = (open_tab("/"), open_tab("/", browser: "phone"))
  tab.click("voice calls")
  earlier = stored(tab)
  match undone {
    :download => download(tab, "Sunday lunch")
    :call => i_called(tab, "Liza")
    :choice => choose(tab, "Miggy’s first steps", "smaller")
  }

  store(other, stored(tab))
  match elsewhere {
    :nothing => {}
    :skip => pick_from_menu(other, "Fiesta karaoke", "Skip it")
    :new_voucher => enter_voucher(other, "Gift", "10", "2027-03-09")
    :own_download => download(other, "The new roof")
    :next_day => other.click("Sail on a day")
  }

  // Undoing a choice raises no question, so only a save that's unheard leaves Undo to be pressed.
  has_question = undone != :choice
  if has_question { tab.click("Undo") }
  latest = stored(other)
  store(tab, latest, is_heard: is_heard and has_question)
  tab.click(if has_question { "Go ahead anyway" } else { "Undo" })
  is_undone = elsewhere == :nothing
  expect stored(tab) == if is_undone { earlier } else { latest }
  expect tab.is_visible("Your last change is undone.") == is_undone
  expect tab.is_visible(nothing_undone) == not is_undone
}

test "an undo that would cut a call gives the warning, and can be declined" {
  tab = open_tab("/")
  choose(tab, "Recognition Day", "full")
  tab.click("Go ahead anyway")
  tab.click("Put my calls first")
  tab.click("Undo")
  expect question(tab).starts_with("Cut your call with Bea short?")
  tab.click("Go back")
  expect status_of(tab, "Recognition Day") == "Waiting"
  tab.click("Undo")
  tab.click("Go ahead anyway")
  expect status_of(tab, "Recognition Day").starts_with("Scheduled")
}

test "undo never erases another tab's work, or brings the sample into his own voyage" {
  (tab, other) = (open_tab("/"), open_tab("/"))
  choose(tab, "Miggy’s first steps", "smaller")
  enter_voucher(other, "Gift", "10", "2027-03-09")
  expect tab.is_disabled("Undo") and other.is_enabled("Undo")
  set_sail(other, "Durban", "2027-03-11")
  expect other.is_disabled("Undo")
}

test "a download that two tabs are both warned about is charged once" {
  (tab, other) = (open_tab("/"), open_tab("/"))
  choose(tab, "Recognition Day", "full")
  tab.click("Go ahead anyway")
  download(tab, "Recognition Day")
  download(other, "Recognition Day")
  tab.click("Go ahead anyway")
  other.click("Go ahead anyway")
  expect other.is_visible(stale_download)
  expect balances(other) == ["0 MB", "30 MB", "300 MB"]
}

test "a change is made to what's saved, even if this tab hasn't heard of it" {
  (tab, other) = (open_tab("/"), open_tab("/", browser: "phone"))
  enter_voucher(other, "Gift", "10", "2027-03-02")
  choose(tab, "Fiesta karaoke", "smaller")
  store(tab, stored(other), is_heard: false)
  download(tab, "Sunday lunch")
  expect balances(tab) == ["3 MB", "200 MB", "250 MB", "300 MB"]
  tab.click("Undo")
  tab.click("Go ahead anyway")
  expect balances(tab)[0] == "10 MB" and tab.is_disabled("Undo")
}

test "he's told if what was saved can't be read" {
  tab = open_tab("/")
  store(tab, "\{broken")
  tab.reload()
  expect tab.is_visible("Your saved voyage couldn’t be read, so this is the sample.")
}

test "starting anew keeps a copy of what couldn't be read" {
  tab = open_tab("/")
  store(tab, "\{broken")
  tab.reload()
  set_sail(tab, "Durban", "2027-03-11")
  expect tab.texts(css("h1")) == ["10 days to Durban"]
  expect tab.stored(:unsent, "logbook.unread") == "\{broken"
}

test "he's told if the device is full, and his changes are saved once there's room" {
  tab = open_tab("/")
  tab.set_storage_full(true)
  set_sail(tab, "Durban", "2027-03-11")
  enter_voucher(tab, "Card", "100", "2027-03-20")
  expect tab.has_text(css("body"), "Your changes couldn't be saved on this device.")
  tab.set_storage_full(false)
  enter_voucher(tab, "Gift", "50", "2027-03-21")
  tab.reload()
  expect balances(tab) == ["100 MB", "50 MB"]
}

test "a run of random clicks and typing doesn't make the page panic" {
  set_time_limit(2m)
  tab = open_tab("/")
  tab.run_random_steps(80)
}

test "today is the date where the ship is" {
  tab = open_blank_tab()
  (zone, date) = each(("Pacific/Pago_Pago", "Sun 28 Feb"), ("Pacific/Kiritimati", "Mon 1 Mar"))
  tab.set_time_zone(zone)
  tab.visit("/")
  expect tab.is_visible("{date} · 750 MB on hand")
}

test "undo doesn't erase a save that this tab hasn't heard of" {
  (tab, other) = (open_tab("/"), open_tab("/", browser: "phone"))
  enter_voucher(other, "Gift", "10", "2027-03-02")
  choose(tab, "Fiesta karaoke", "smaller")
  store(tab, stored(other), is_heard: false)
  tab.click("Undo")
  expect balances(tab) == ["10 MB", "200 MB", "250 MB", "300 MB"] and tab.is_disabled("Undo")
}

test "a choice that changes nothing, or that he goes back on, isn't a step to undo" {
  tab = open_tab("/")
  choose(tab, "Fiesta karaoke", "wait")
  choose(tab, "Recognition Day", "full")
  tab.click("Go back")
  expect tab.is_disabled("Undo")
}

test "starting over can't be undone into a mix of two voyages" {
  tab = open_tab("/")
  set_sail(tab, "Durban", "2027-03-11")
  enter_voucher(tab, "Card", "100", "2027-03-20")
  tab.click("Voyage settings")
  tab.click("Start over")
  tab.click("Erase it")
  expect tab.is_disabled("Undo")
}

test "a stale Sail on a day doesn't move the date of a voyage that another tab has begun" {
  (tab, other) = (open_tab("/"), open_tab("/", browser: "phone"))
  set_sail(other, "Durban", "2027-03-11")
  store(tab, stored(other), is_heard: false)
  tab.click("Sail on a day")
  expect tab.texts(css("h1")) == ["10 days to Durban"]
}

// His own voyage, with one voucher that ends on the first day and one that lasts.
fn on_a_last_day() -> BrowserTab {
  tab = open_tab("/")
  set_sail(tab, "Durban", "2027-03-11")
  enter_voucher(tab, "Ending", "100", "2027-03-01")
  enter_voucher(tab, "Lasting", "60", "2027-03-20")
  tab.click("Add message")
  enter_message(tab, "Harvest", "25")
  choose(tab, "Harvest", "full")
  reopened_before_midnight(tab)
}

test "a page that still shows yesterday doesn't charge the voucher that ended then" {
  tab = on_a_last_day()
  pass_midnight_unnoticed(tab)
  download(tab, "Harvest")
  expect tab.is_visible("Ended yesterday, with 100 MB unused")
  expect balances(tab) == ["35 MB"]
}

test "a page that still shows yesterday warns of what a download takes from a call today" {
  tab = on_a_last_day()
  enter_call(tab, "Nanay", "2027-03-05", "12")
  pass_midnight_unnoticed(tab)
  download(tab, "Harvest")
  expect question(tab).contains("Your call with Nanay on Fri 5 Mar would lose 5 min.")
}

test "a warning that's accepted after midnight is worked out again for the new day" {
  tab = on_a_last_day()
  enter_call(tab, "Nanay", "2027-03-05", "12")
  pick_from_menu(tab, "Harvest", "Edit")
  tab.type("Full size", "110")
  tab.click("Save message")
  tab.click("Go ahead anyway")
  download(tab, "Harvest")
  expect question(tab).contains("would lose 2 min")
  pass_midnight_unnoticed(tab)
  tab.click("Go ahead anyway")
  expect tab.is_visible("Your vouchers don’t have enough data for that.")
  expect balances(tab) == ["60 MB"]
}

test "a call that's counted on a page that still shows yesterday is dated today" {
  tab = on_a_last_day()
  enter_call(tab, "Nanay", "2027-03-02", "4")
  pass_midnight_unnoticed(tab)
  open_count_form(tab, "Nanay")
  expect tab.value("Day") == "2027-03-02"
  tab.click("Count this call")
  expect tab.is_visible("Ended yesterday, with 100 MB unused")
  expect balances(tab) == ["40 MB"]
}

test "a call's form that's left open over midnight asks about the voucher that ended then" {
  tab = on_a_last_day()
  enter_call(tab, "Nanay", "2027-03-01", "4")
  open_count_form(tab, "Nanay")
  pass_midnight_unnoticed(tab)
  tab.click("Count this call")
  expect question(tab).contains("Ending has ended, but would pay for this call on Mon 1 Mar 2027.")
}

test "once the page has loaded, it opens and keeps count with no connection" {
  tab = open_tab("/")
  enter_voucher(tab, "Gift", "10", "2027-03-02")
  tab.set_network(:offline)
  tab.reload()
  download(tab, "Sunday lunch")
  tab.reload()
  expect balances(tab) == ["3 MB", "200 MB", "250 MB", "300 MB"]
}

test "a voyage that was saved before there were ranks opens with all that it had" {
  tab = open_tab("/")
  store(tab, saved_without_ranks)
  tab.reload()
  expect tab.texts(css("h1")) == ["14 days to Durban"] and balances(tab) == ["300 MB"]
  expect tab.texts(css("#calls b + small")) == ["Wed 10 Mar · 20 min of video"]
  expect status_of(tab, "Recital") == "Waiting" and status_of(tab, "Roof") == "Scheduled tomorrow"
}
