import test_tabs { css, open_tab, role, wait }
import ../helpers {
  balances, choose, enter_call, enter_message, enter_voucher, plan_for, question, sail, set_sail,
  status_of,
}

with test_tabs

test "a voyage of his own starts empty, and he's led through setting it up" {
  tab = open_tab("/")
  set_sail(tab, "Durban", "2027-03-11")
  expect tab.texts(css("h1")) == ["10 days to Durban"]
  expect tab.texts(role(:tab)) == ["Queue (0)", "Downloaded (0)", "Skipped (0)"]
  expect tab.texts(css(".notice button")) == ["Add my first voucher"]
  enter_voucher(tab, "Card", "100", "2027-03-20")
  expect tab.texts(css(".notice button")) == ["Add my first call"]
  enter_call(tab, "Nanay", "2027-03-08", "15")
  tab.click("Add my first message")
  enter_message(tab, "Harvest", "25")
  choose(tab, "Harvest", "full")
  tab.reload()
  expect tab.count(css(".notice")) == 0
  expect plan_for(tab, "Today") == ["Harvest", "Full size · 25 MB from Card"]
}

test "his own voyage follows the calendar, and a voucher stops at midnight" {
  tab = open_tab("/")
  set_sail(tab, "Durban", "2027-03-11")
  enter_voucher(tab, "Card", "100", "2027-03-01")
  tab.click("Add message")
  enter_message(tab, "Harvest", "25")
  choose(tab, "Harvest", "full")
  wait(24h)
  expect tab.texts(css("h1")) == ["9 days to Durban"]
  expect plan_for(tab, "Today") == ["Harvest", "There isn’t 25 MB left on this day."]
  expect status_of(tab, "Harvest") == "Scheduled today"
  expect tab.texts(css(".overview dd"))[2..4] == ["0 MB", "0 messages"]
  tab.click("Download now: Harvest")
  expect tab.is_visible("Your vouchers don’t have enough data for that.")
  expect tab.is_visible("Ended yesterday, with 100 MB unused")
}

test "a download that's put off past its voucher can't take a call's data unannounced" {
  tab = open_tab("/")
  tab.click("Edit call with Liza")
  tab.click("Remove")
  choose(tab, "Miggy’s first steps", "full")
  sail(tab, 9)
  expect tab.has_text(
    css(".notice.short"),
    "Your call with Bea on Fri 12 Mar has data for only 9 of",
  )
  tab.click(css("#plan [aria-label='Download now: Miggy’s first steps']"))
  expect question(tab).starts_with("Cut your call with Bea short?")
}

test "a call that wasn't noted keeps its data, and is charged to the day that he gives" {
  tab = open_tab("/")
  sail(tab, 4)
  expect plan_for(tab, "Today").has("It was promised for Wed 3 Mar, and is still owed.")
  tab.click(css("#plan [aria-label='I called Liza']"))
  expect tab.value("Day") == "2027-03-05"
  tab.type("Day", "2027-03-03")
  tab.click("Count this call")
  tab.click("Go ahead anyway")
  expect tab.is_visible("Ended yesterday, with 100 MB unused")
  expect balances(tab) == ["250 MB", "300 MB"]
}

test "in port the queue is fetched for free, and the next voyage begins" {
  tab = open_tab("/")
  sail(tab, 14)
  expect tab.texts(css("h1")) == ["In port at Santos"]
  expect tab.is_visible(
    "Find some Wi-Fi for the 7 messages in your queue, 2,106.4 MB at full size."
  )
  tab.click("I got them on Wi-Fi")
  expect tab.texts(role(:tab)) == ["Queue (0)", "Downloaded (8)", "Skipped (1)"]
  expect balances(tab) == ["300 MB"]
  tab.click("Set the next port")
  tab.type("Next port", "Tema")
  tab.type("Day you arrive", "2027-03-16")
  tab.click("Save voyage")
  expect tab.texts(css("h1")) == ["1 day to Tema"]
}

test "a form left open on the sample doesn't wipe a voyage that another tab has begun" {
  (tab, other) = (open_tab("/"), open_tab("/"))
  tab.click("Start my own")
  set_sail(other, "Durban", "2027-03-11")
  enter_voucher(other, "Card", "100", "2027-03-20")
  tab.type("Next port", "Tema")
  tab.type("Day you arrive", "2027-03-16")
  tab.click("Save voyage")
  expect balances(tab) == ["100 MB"]
}

test "starting over asks first" {
  tab = open_tab("/")
  set_sail(tab, "Durban", "2027-03-11")
  tab.click("Voyage settings")
  tab.click("Start over")
  tab.click("Keep it")
  expect tab.texts(css("h1")) == ["10 days to Durban"]
  tab.click("Start over")
  tab.click("Erase it")
  expect tab.texts(css("h1")) == ["14 days to Santos"]
}

test "a yes to erasing the sample doesn't erase a voyage that another tab has begun since" {
  (tab, other) = (open_tab("/"), open_tab("/"))
  tab.click("Voyage settings")
  tab.click("Start over")
  set_sail(other, "Durban", "2027-03-11")
  enter_voucher(other, "Card", "100", "2027-03-20")
  tab.click("Erase it")
  expect balances(other) == ["100 MB"]
  expect tab.is_visible("You’ve already started a voyage in another tab.")
}

test "a yes to erasing one voyage doesn't erase the next, which another tab has begun since" {
  (tab, other) = (open_tab("/"), open_tab("/"))
  set_sail(tab, "Durban", "2027-03-11")
  for each_tab in [tab, other] {
    each_tab.click("Voyage settings")
    each_tab.click("Start over")
  }

  other.click("Erase it")
  set_sail(other, "Tema", "2027-03-16")
  tab.click("Erase it")
  expect other.texts(css("h1")) == ["15 days to Tema"]
}
