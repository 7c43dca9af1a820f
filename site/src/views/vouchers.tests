import test_tabs { css, open_tab }
import ../helpers {
  balances, correct_voucher, download, enter_voucher, plan_for, question, stale_record, stored,
}

with test_tabs

test "each voucher says what it's for" {
  tab = open_tab("/")
  expect tab.texts(css("#vouchers small")) == [
    "200 MB left · ends on Thu 4 Mar",
    "100 MB for calls · 40.4 MB for downloads · 59.6 MB would expire",
    "250 MB left · ends on Tue 9 Mar",
    "20 MB for calls · 7 MB for downloads · 223 MB would expire",
    "300 MB left · ends on Fri 26 Mar",
    "225 MB for calls · 75 MB spare",
  ]
}

test "a new voucher that expires sooner is listed first and used first" {
  tab = open_tab("/")
  enter_voucher(tab, " Gift ", "1,000.09", "2027-03-02")
  expect tab.texts(css("#vouchers b"))[0] == "Gift"
  expect tab.texts(css("#vouchers small"))[0] == "1,000 MB left · ends tomorrow"
  expect plan_for(tab, "Tomorrow")[1] == "Full size · 38 MB from Gift"
  expect plan_for(tab, "Wed 3 Mar")[1] == "100 MB from Crew allowance"
}

test "a voucher that has already expired pays for nothing" {
  tab = open_tab("/")
  enter_voucher(tab, "Old", "900", "2027-02-28")
  expect tab.texts(css("#vouchers small"))[0] == "Ended yesterday, with 900 MB unused"
  expect plan_for(tab, "Today")[1] == "Full size · 2.4 MB from Crew allowance"
}

test "a form with a mistake stays open, and saves nothing" {
  entry = each(
    ("  ", "5", "2027-03-09"),
    ("A", "-5", "2027-03-09"),
    ("A", "lots", "2027-03-09"),
    ("A", "5", ""),
  )
  tab = open_tab("/")
  enter_voucher(tab, entry.0, entry.1, entry.2)
  tab.click("Cancel")
  expect tab.count(css("#vouchers li")) == 3
}

test "lowering or removing a call's voucher gives a warning, and going back keeps the form" {
  tab = open_tab("/")
  correct_voucher(tab, "Slop chest card", "200")
  expect question(tab).contains("Bea on Fri 12 Mar would lose 5 min")
  tab.click("Go back")
  expect tab.value("Data left").starts_with("200")
  tab.click("Remove")
  expect question(tab).contains("Bea on Fri 12 Mar would lose 45 min")
  tab.click("Go ahead anyway")
  expect tab.texts(css("#vouchers b")) == ["Crew allowance", "Mission card"]
  expect not tab.is_visible("Save voucher")
}

test "a voucher is still in use on its last day" {
  tab = open_tab("/")
  enter_voucher(tab, "Gift", "10", "2027-03-01")
  expect tab.texts(css("#vouchers small"))[0] == "10 MB left · ends today"
}

test "the form says what to enter if the provider's midnight comes first" {
  tab = open_tab("/")
  tab.click(each("Add voucher", "Edit Mission card"))
  expect tab.has_text(css("dialog"), "day ends earlier than the ship’s, enter the day before.")
}

test "a voucher's bar is drawn to scale" {
  tab = open_tab("/")
  bar = "#vouchers li:first-child .meter"
  whole = tab.bounding_box(css(bar)).width
  for (fill, share) in [("calls", 0.5), ("downloads", 0.202), ("expiring", 0.298)] {
    expect (tab.bounding_box(css("{bar} .fill-{fill}")).width / whole - share).abs() < 0.01
  }
}

test "saving a voucher as it is changes nothing" {
  tab = open_tab("/")
  download(tab, "Kumusta ka na, anak?")
  saved = stored(tab)
  tab.click("Edit Crew allowance")
  expect tab.value("Last day it works") == "2027-03-04" and tab.value("Data left") == "197.6 MB"
  tab.click("Save voucher")
  expect not tab.is_visible("Save voucher") and stored(tab) == saved
}

test "a form that was left open doesn't put back the data that another tab has spent" {
  (tab, other) = (open_tab("/"), open_tab("/"))
  tab.click("Edit Crew allowance")
  download(other, "The new roof")
  tab.type("Name", "Crew card")
  tab.click("Save voucher")
  expect balances(other) == ["162 MB", "250 MB", "300 MB"]
  expect tab.is_visible(stale_record)

  tab.click("Cancel")
  tab.click("Edit Crew allowance")
  tab.type("Name", "Crew card")
  tab.click("Save voucher")
  expect other.is_visible("Crew card") and balances(other) == ["162 MB", "250 MB", "300 MB"]
}
