import test_tabs { open_blank_tab, open_tab }
import ./helpers { balances, choose, download, enter_voucher, question, set_sail, status_of }

with test_tabs

test "undo takes back one change at a time, and gives the data back" {
  tab = open_tab("/")
  expect tab.is_disabled("Undo")
  choose(tab, "Miggy’s first steps", "smaller")
  download(tab, "Miggy’s first steps")
  expect balances(tab)[0] == "169 MB"
  tab.click("Undo")
  expect balances(tab)[0] == "200 MB"
  expect status_of(tab, "Miggy’s first steps").starts_with("Scheduled")
  tab.click("Undo")
  expect status_of(tab, "Miggy’s first steps") == "Waiting" and tab.is_disabled("Undo")
}

test "an undo that would cut a call gives the warning, and can be declined" {
  tab = open_tab("/")
  choose(tab, "Recognition Day", "full")
  tab.click("Go ahead anyway")
  tab.click("Put my calls first")
  tab.click("Undo")
  expect question(tab).starts_with("Cut your call with Bea short?")
  tab.click("Go back")
  expect status_of(tab, "Recognition Day") == "Waiting"
  tab.click("Undo")
  tab.click("Go ahead anyway")
  expect status_of(tab, "Recognition Day").starts_with("Scheduled")
}

test "undo never erases another tab's work, or brings the sample into his own voyage" {
  (tab, other) = (open_tab("/"), open_tab("/"))
  choose(tab, "Miggy’s first steps", "smaller")
  enter_voucher(other, "Gift", "10", "2027-03-09")
  expect tab.is_disabled("Undo") and other.is_enabled("Undo")
  set_sail(other, "Durban", "2027-03-11")
  expect other.is_disabled("Undo")
}

test "a download that two tabs are both warned about is charged once" {
  (tab, other) = (open_tab("/"), open_tab("/"))
  choose(tab, "Recognition Day", "full")
  tab.click("Go ahead anyway")
  download(tab, "Recognition Day")
  download(other, "Recognition Day")
  tab.click("Go ahead anyway")
  other.click("Go ahead anyway")
  expect other.is_visible("That’s been done already.")
  expect balances(other) == ["0 MB", "30 MB", "300 MB"]
}

test "a change is made to what's saved, even if this tab hasn't heard of it" {
  (tab, other) = (open_tab("/"), open_tab("/", browser: "phone"))
  enter_voucher(other, "Gift", "10", "2027-03-02")
  choose(tab, "Fiesta karaoke", "smaller")
  tab.store(:unsent, "logbook", other.stored(:unsent, "logbook"), is_heard: false)
  download(tab, "Sunday lunch")
  expect balances(tab) == ["3 MB", "200 MB", "250 MB", "300 MB"]
  tab.click("Undo")
  expect balances(tab)[0] == "10 MB" and tab.is_disabled("Undo")
}

test "he's told if what was saved can't be read" {
  tab = open_tab("/")
  tab.store(:unsent, "logbook", "\{broken")
  tab.reload()
  expect tab.is_visible("Your saved voyage couldn’t be read, so this is the sample.")
}

test "a run of random clicks and typing doesn't make the page panic" {
  set_time_limit(2m)
  tab = open_tab("/")
  tab.run_random_steps(80)
}

test "today is the date where the ship is" {
  tab = open_blank_tab()
  (zone, date) = each(("Pacific/Pago_Pago", "Sun 28 Feb"), ("Pacific/Kiritimati", "Mon 1 Mar"))
  tab.set_time_zone(zone)
  tab.visit("/")
  expect tab.is_visible("{date} · 750 MB on hand")
}
