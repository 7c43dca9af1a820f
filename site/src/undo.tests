// What Undo takes back, what it asks first, and what empties it.
import test_tabs { css, open_tab }
import ./helpers {
  balances, choose, correct_voucher, download, enter_voucher, i_called, opened_on, pick_from_menu,
  question, set_sail, status_of, store, stored, until, with_recital,
}
import ./rules/fixtures { sent }
import ./rules/message { Message }

with test_tabs

test "undo takes back one change at a time, and gives the data back" {
  tab = open_tab("/")
  expect tab.is_disabled("Undo")
  choose(tab, "Miggy’s first steps", "smaller")
  download(tab, "Miggy’s first steps")
  expect balances(tab)[0] == "169 MB"
  tab.click("Undo")
  tab.click("Go ahead anyway")
  expect balances(tab)[0] == "200 MB"
  expect status_of(tab, "Miggy’s first steps").starts_with("Scheduled")
  tab.click("Undo")
  expect status_of(tab, "Miggy’s first steps") == "Waiting" and tab.is_disabled("Undo")
}

test "undo goes back 50 changes, and no further" {
  set_time_limit(2m)
  tab = with_recital(:waiting)
  for at in 0..51 {
    tab.click(if at % 2 == 0 { "voice calls" } else { "video calls" })
  }

  for _ in 0..50 {
    expect tab.is_enabled("Undo")
    tab.click("Undo")
  }

  expect tab.is_disabled("Undo")
  expect tab.texts(css(".pricing [aria-pressed=true]")) == ["voice calls"]
}

test "undo names the download or the call whose data it would give back, and can be declined" {
  tab = open_tab("/")
  i_called(tab, "Liza", minutes: "42")
  download(tab, "Sunday lunch")
  tab.click("Undo")
  expect question(tab)
    == "Undo something that used data? "
      + "This takes back your download of “Sunday lunch”, and counts its 7 MB as unspent."

  tab.click("Go back")
  expect balances(tab) == ["0 MB", "233 MB", "300 MB"]
  tab.click("Undo")
  tab.click("Go ahead anyway")
  tab.click("Undo")
  expect question(tab).ends_with("your call with Liza, and counts its 210 MB as unspent.")
  tab.click("Go ahead anyway")
  expect balances(tab) == ["200 MB", "250 MB", "300 MB"] and tab.is_disabled("Undo")
}

test "undo doesn't ask about what was on Wi-Fi, or about a voucher that he corrected" {
  tab = open_tab("/")
  pick_from_menu(tab, "Recognition Day", "I got it on Wi-Fi")
  i_called(tab, "Nanay", is_on_wifi: true)
  correct_voucher(tab, "Mission card", "100")
  for _ in 0..3 {
    tab.click("Undo")
    expect question(tab) == ""
  }

  expect balances(tab) == ["200 MB", "250 MB", "300 MB"] and tab.is_disabled("Undo")
}

test "a yes to undoing a download doesn't undo what another tab has done since" {
  (tab, other) = (open_tab("/"), open_tab("/"))
  download(tab, "Sunday lunch")
  tab.click("Undo")
  download(other, "The new roof")
  tab.click("Go ahead anyway")
  expect balances(tab) == ["155 MB", "250 MB", "300 MB"]
}

const nothing_undone = "Nothing was undone, because the voyage changed in another tab."

test "if another tab empties Undo under its question, he's told that nothing was undone" {
  messages = [
    Message { ..sent(1, "Bea", 140, 30), title: "Recital" },
    Message { ..sent(2, "Liza", 10, 3), title: "Lunch" },
  ]

  (tab, other) = (opened_on([until("B", 200, 20)], [], messages), open_tab("/"))
  choose(tab, "Recital", "full")
  download(tab, "Recital")
  tab.click("Undo")
  pick_from_menu(other, "Lunch", "Skip it")
  tab.click("Go ahead anyway")
  expect tab.is_visible(nothing_undone) and tab.is_disabled("Undo")
  expect balances(tab) == ["60 MB"]
  tab.click("Downloaded (1)")
  expect tab.texts(css(".message h3")) == ["Recital"]
  tab.click("Skipped (1)")
  expect tab.texts(css(".message h3")) == ["Lunch"]
}

type Undone = download | call | choice
type Elsewhere = nothing | skip | new_voucher | own_download | next_day

// The other browser stands for a tab whose saves this one may or may not hear of.
test "he's told that a change is undone just if it is, whatever another tab has done" {
  set_time_limit(2m)
  (undone, elsewhere, is_heard) = (each(Undone.all), each(Elsewhere.all), each(true, false))
  (tab, other) = (open_tab("/"), open_tab("/", browser: "phone"))
  tab.click("voice calls")
  earlier = stored(tab)
  match undone {
    :download => download(tab, "Sunday lunch")
    :call => i_called(tab, "Liza")
    :choice => choose(tab, "Miggy’s first steps", "smaller")
  }

  store(other, stored(tab))
  match elsewhere {
    :nothing => {}
    :skip => pick_from_menu(other, "Fiesta karaoke", "Skip it")
    :new_voucher => enter_voucher(other, "Gift", "10", "2027-03-09")
    :own_download => download(other, "The new roof")
    :next_day => other.click("Sail on a day")
  }

  // Undoing a choice raises no question, so only a save that's unheard leaves Undo to be pressed.
  has_question = undone != :choice
  if has_question { tab.click("Undo") }
  latest = stored(other)
  store(tab, latest, is_heard: is_heard and has_question)
  tab.click(if has_question { "Go ahead anyway" } else { "Undo" })
  is_undone = elsewhere == :nothing
  expect stored(tab) == if is_undone { earlier } else { latest }
  expect tab.is_visible("Your last change is undone.") == is_undone
  expect tab.is_visible(nothing_undone) == not is_undone
}

test "an undo that would cut a call gives the warning, and can be declined" {
  tab = open_tab("/")
  choose(tab, "Recognition Day", "full")
  tab.click("Go ahead anyway")
  tab.click("Put my calls first")
  tab.click("Undo")
  expect question(tab).starts_with("Cut your call with Bea short?")
  tab.click("Go back")
  expect status_of(tab, "Recognition Day") == "Waiting"
  tab.click("Undo")
  tab.click("Go ahead anyway")
  expect status_of(tab, "Recognition Day").starts_with("Scheduled")
}

test "undo never erases another tab's work, or brings the sample into his own voyage" {
  (tab, other) = (open_tab("/"), open_tab("/"))
  choose(tab, "Miggy’s first steps", "smaller")
  enter_voucher(other, "Gift", "10", "2027-03-09")
  expect tab.is_disabled("Undo") and other.is_enabled("Undo")
  set_sail(other, "Durban", "2027-03-11")
  expect other.is_disabled("Undo")
}

test "undo doesn't erase a save that this tab hasn't heard of" {
  (tab, other) = (open_tab("/"), open_tab("/", browser: "phone"))
  enter_voucher(other, "Gift", "10", "2027-03-02")
  choose(tab, "Fiesta karaoke", "smaller")
  store(tab, stored(other), is_heard: false)
  tab.click("Undo")
  expect balances(tab) == ["10 MB", "200 MB", "250 MB", "300 MB"] and tab.is_disabled("Undo")
}

test "a choice that changes nothing, or that he goes back on, isn't a step to undo" {
  tab = open_tab("/")
  choose(tab, "Fiesta karaoke", "wait")
  choose(tab, "Recognition Day", "full")
  tab.click("Go back")
  expect tab.is_disabled("Undo")
}

test "starting over can't be undone into a mix of two voyages" {
  tab = open_tab("/")
  set_sail(tab, "Durban", "2027-03-11")
  enter_voucher(tab, "Card", "100", "2027-03-20")
  tab.click("Voyage settings")
  tab.click("Start over")
  tab.click("Erase it")
  expect tab.is_disabled("Undo")
}
