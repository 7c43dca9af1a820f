import test_tabs { css, in_row, open_tab }
import ../helpers {
  balances, correct_voucher, enter_call, i_called, plan_for, question, sail, stored,
}

with test_tabs

test "each call shows the data that's reserved for it" {
  tab = open_tab("/")
  expect tab.texts(css("#calls .names > :is(b, small)")) == [
    "Liza", "Wed 3 Mar · 20 min of video", "100 MB reserved",
    "Nanay", "Sun 7 Mar · 40 min of voice", "20 MB reserved",
    "Bea", "Fri 12 Mar · 45 min of video", "225 MB reserved",
  ]
}

test "a new call that takes another's data names the one that loses" {
  tab = open_tab("/")
  enter_call(tab, "Tatay", "2027-03-10", "20")
  expect question(tab).starts_with("Cut your call with Bea short?")
  tab.click("Go ahead anyway")
  expect tab.texts(css("#calls b")) == ["Liza", "Nanay", "Tatay", "Bea"]
  expect tab.texts(css("#calls .problem")) == ["Data for only 40 of 45 min"]
}

test "a call can't be promised for the past, or for no time at all" {
  (day, minutes) = each(("2027-02-28", "10"), ("2027-03-05", "0"), ("2027-03-05", "ten"))
  tab = open_tab("/")
  enter_call(tab, "Tatay", day, minutes)
  tab.click("Cancel")
  expect tab.count(css("#calls li")) == 3
}

test "changing a call to voice frees its data, and so does removing it" {
  tab = open_tab("/")
  tab.click("Edit call with Liza")
  tab.type("Kind", "Voice")
  expect tab.texts(css(".data-use")) == ["That’s 10 MB, at 0.5 MB a minute."]
  tab.click("Save call")
  expect plan_for(tab, "Thu 4 Mar")[0] == "149.6 MB would expire unused"
  tab.click("Edit call with Liza")
  tab.click("Remove")
  expect plan_for(tab, "Thu 4 Mar")[0] == "159.6 MB would expire unused"
}

test "a call that was made is charged for its real length" {
  tab = open_tab("/")
  i_called(tab, "Liza", minutes: "42")
  expect balances(tab) == ["0 MB", "240 MB", "300 MB"]
  expect tab.is_visible("You talked for 42 min today.")
}

test "a call that ran long warns about the next, and one on Wi-Fi costs nothing" {
  tab = open_tab("/")
  i_called(tab, "Liza", minutes: "151")
  expect tab.is_visible("Your vouchers don’t have enough data for that.")
  tab.type("Minutes you talked", "110")
  tab.click("Count this call")
  expect question(tab).contains("Your call with Bea")
  tab.click("Go back")
  tab.click("It was on free Wi-Fi")
  tab.click("Count this call")
  expect balances(tab) == ["200 MB", "250 MB", "300 MB"]
  expect tab.is_visible("You talked for 110 min today.")
}

test "removing, editing or counting a call leaves another with the same person" {
  tab = open_tab("/")
  enter_call(tab, "Liza", "2027-03-04", "5")
  enter_call(tab, "Liza", "2027-03-05", "6")
  enter_call(tab, "Liza", "2027-03-06", "7")
  tab.click(in_row("Thu 4 Mar · 5 min of video", "Edit call with Liza"))
  tab.click("Remove")
  tab.click(in_row("Fri 5 Mar · 6 min of video", "Edit call with Liza"))
  tab.type("Minutes", "8")
  tab.click("Save call")
  tab.click(in_row("Sat 6 Mar · 7 min of video", "I called Liza"))
  tab.click("Count this call")
  expect tab.texts(css("#calls b + small")) == [
    "Wed 3 Mar · 20 min of video",
    "Fri 5 Mar · 8 min of video",
    "Sun 7 Mar · 40 min of voice",
    "Fri 12 Mar · 45 min of video",
    "You talked for 7 min today.",
  ]
}

test "saving a call as it is changes nothing, even once it's overdue" {
  tab = open_tab("/")
  sail(tab, each(1, 7))
  saved = stored(tab)
  tab.click("Edit call with Nanay")
  tab.click("Save call")
  expect not tab.is_visible("Save call") and stored(tab) == saved
}

test "a call can't be counted for a day to come, which would pass over the soonest voucher" {
  tab = open_tab("/")
  i_called(tab, "Nanay", day: "2027-03-07")
  expect balances(tab) == ["200 MB", "250 MB", "300 MB"]
  tab.type("Day", "2027-03-01")
  tab.click("Count this call")
  expect balances(tab) == ["180 MB", "250 MB", "300 MB"]
}

test "a call that's overdue keeps its data from a later one that was entered first" {
  tab = open_tab("/")
  enter_call(tab, "Tatay", "2027-03-11", "60")
  tab.click("Go ahead anyway")
  for person in ["Liza", "Nanay"] { i_called(tab, person) }

  // Tatay's call needs all of the last voucher, so Bea's on the next day has nothing.
  sail(tab, 11)
  i_called(tab, "Bea")
  expect question(tab).contains("Your call with Tatay yesterday would lose 45 min.")
}

test "a call that's short already isn't moved off its data with no warning" {
  tab = open_tab("/")
  correct_voucher(tab, "Slop chest card", "160")
  tab.click("Go ahead anyway")
  expect tab.texts(css("#calls .problem")) == ["Data for only 32 of 45 min"]

  // The last voucher ends the day before.
  tab.click("Edit call with Bea")
  tab.type("Day", "2027-03-27")
  tab.type("Minutes", "10")
  tab.click("Save call")
  expect question(tab).contains("Bea on Sat 27 Mar would lose 10 min. That leaves 0 of the 10 min")
}
