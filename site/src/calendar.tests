// Today's date, and a page that has slept through midnight.
import test_tabs { BrowserTab, open_blank_tab, open_tab }
import ./helpers {
  balances, choose, download, enter_call, enter_message, enter_voucher, open_count_form,
  pass_midnight_unnoticed, pick_from_menu, question, reopened_before_midnight, set_sail,
}

with test_tabs

test "today is the date where the ship is" {
  tab = open_blank_tab()
  (zone, date) = each(("Pacific/Pago_Pago", "Sun 28 Feb"), ("Pacific/Kiritimati", "Mon 1 Mar"))
  tab.set_time_zone(zone)
  tab.visit("/")
  expect tab.is_visible("{date} · 750 MB on hand")
}

// His own voyage, with one voucher that ends on the first day and one that lasts.
fn on_a_last_day() -> BrowserTab {
  tab = open_tab("/")
  set_sail(tab, "Durban", "2027-03-11")
  enter_voucher(tab, "Ending", "100", "2027-03-01")
  enter_voucher(tab, "Lasting", "60", "2027-03-20")
  tab.click("Add message")
  enter_message(tab, "Harvest", "25")
  choose(tab, "Harvest", "full")
  reopened_before_midnight(tab)
}

test "a page that still shows yesterday doesn't charge the voucher that ended then" {
  tab = on_a_last_day()
  pass_midnight_unnoticed(tab)
  download(tab, "Harvest")
  expect tab.is_visible("Ended yesterday, with 100 MB unused")
  expect balances(tab) == ["35 MB"]
}

test "a page that still shows yesterday warns of what a download takes from a call today" {
  tab = on_a_last_day()
  enter_call(tab, "Nanay", "2027-03-05", "12")
  pass_midnight_unnoticed(tab)
  download(tab, "Harvest")
  expect question(tab).contains("Your call with Nanay on Fri 5 Mar would lose 5 min.")
}

test "a warning that's accepted after midnight is worked out again for the new day" {
  tab = on_a_last_day()
  enter_call(tab, "Nanay", "2027-03-05", "12")
  pick_from_menu(tab, "Harvest", "Edit")
  tab.type("Full size", "110")
  tab.click("Save message")
  tab.click("Go ahead anyway")
  download(tab, "Harvest")
  expect question(tab).contains("would lose 2 min")
  pass_midnight_unnoticed(tab)
  tab.click("Go ahead anyway")
  expect tab.is_visible("Your vouchers don’t have enough data for that.")
  expect balances(tab) == ["60 MB"]
}

test "a call that's counted on a page that still shows yesterday is dated today" {
  tab = on_a_last_day()
  enter_call(tab, "Nanay", "2027-03-02", "4")
  pass_midnight_unnoticed(tab)
  open_count_form(tab, "Nanay")
  expect tab.value("Day") == "2027-03-02"
  tab.click("Count this call")
  expect tab.is_visible("Ended yesterday, with 100 MB unused")
  expect balances(tab) == ["40 MB"]
}

test "a call's form that's left open over midnight asks about the voucher that ended then" {
  tab = on_a_last_day()
  enter_call(tab, "Nanay", "2027-03-01", "4")
  open_count_form(tab, "Nanay")
  pass_midnight_unnoticed(tab)
  tab.click("Count this call")
  expect question(tab).contains("Ending has ended, but would pay for this call on Mon 1 Mar 2027.")
}
