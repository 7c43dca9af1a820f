import test_tabs { css, open_tab, wait }
import ../helpers {
  add_video, at_sea, balances, choose, download, enter_voucher, march, plan_for, question,
  status_of, with_recital,
}

with test_tabs

test "the plan says which voucher pays for what on each day, and what would expire" {
  tab = open_tab("/")
  expect tab.texts(css(".day h3")) == [
    "Today Mon 1 Mar", "Tomorrow Tue 2 Mar", "Wed 3 Mar", "Thu 4 Mar", "Fri 5 Mar", "Sun 7 Mar",
    "Tue 9 Mar", "Fri 12 Mar", "Mon 15 Mar",
  ]
  expect plan_for(tab, "Today")
    == ["Kumusta ka na, anak?", "Full size · 2.4 MB from Crew allowance"]
  expect plan_for(tab, "Wed 3 Mar") == ["Call Liza, 20 min", "100 MB from Crew allowance"]
  expect plan_for(tab, "Thu 4 Mar")[..2]
    == ["59.6 MB would expire unused", "Last day of Crew allowance"]
  expect plan_for(tab, "Fri 5 Mar") == ["Sunday lunch", "Smaller · 7 MB from Mission card"]
  expect plan_for(tab, "Tue 9 Mar")[0] == "223 MB would expire unused"
  expect plan_for(tab, "Fri 12 Mar") == ["Call Bea, 45 min", "225 MB from Slop chest card"]
  expect plan_for(tab, "Mon 15 Mar")
    == ["Wi-Fi in Santos", "4 waiting messages, 2,012 MB at full size"]
}

test "a download empties one voucher before it touches the next" {
  tab = open_tab("/")
  choose(tab, "Miggy’s first steps", "full")
  expect plan_for(tab, "Wed 3 Mar") == [
    "Miggy’s first steps",
    "Full size · 159.6 MB from Crew allowance + 26.4 MB from Mission card",
    "Call Liza, 20 min",
    "100 MB from Mission card",
  ]
}

test "downloading takes a message off the plan, and its data off the voucher" {
  tab = open_tab("/")
  tab.click(css("#plan [aria-label='Download now: Kumusta ka na, anak?']"))
  expect tab.is_visible("Counted 2.4 MB. Now open “Kumusta ka na, anak?” in your chat app.")
  expect tab.is_visible("Nothing to download today.")
  expect plan_for(tab, "Thu 4 Mar")[0] == "59.6 MB would expire unused"
}

test "a double click doesn't download the next message too" {
  tab = open_tab("/")
  download(tab, "Kumusta ka na, anak?")
  download(tab, "The new roof")
  expect balances(tab)[0] == "197.6 MB"
  wait(1s)
  download(tab, "The new roof")
  expect balances(tab)[0] == "159.6 MB"
}

test "a download that cuts a call says so in the plan, and asks again when it's made" {
  tab = open_tab("/")
  choose(tab, "Recognition Day", "full")
  tab.click("Go ahead anyway")
  expect tab.texts(css("#plan .problem")).has("Takes 13 min from Bea")
  expect plan_for(tab, "Fri 12 Mar").has("There’s only data for 32 min.")

  // By itself it takes 15 MB more than the 405 that isn't reserved.
  download(tab, "Recognition Day")
  expect question(tab).contains("Your call with Bea on Fri 12 Mar would lose 3 min.")
  tab.click("Go back")
  expect status_of(tab, "Recognition Day").starts_with("Scheduled")
}

test "a download can be moved, but not onto a call's data without a warning" {
  tab = open_tab("/")
  choose(tab, "Miggy’s first steps", "full")
  tab.type("Day for Miggy’s first steps", "Mon 8 Mar")
  expect plan_for(tab, "Mon 8 Mar")
    == ["Miggy’s first steps", "Full size · 186 MB from Mission card"]

  // By Wednesday, only the last voucher is left, and Bea's call needs 225 MB of its 300.
  tab.type("Day for Miggy’s first steps", "Wed 10 Mar")
  expect question(tab).contains("Bea on Fri 12 Mar would lose 23 min")
  tab.click("Go back")
  expect status_of(tab, "Miggy’s first steps") == "Scheduled on Mon 8 Mar"
  expect tab.value("Day for Miggy’s first steps") == "20885"
}

test "the plan's own button is charged for the version that was chosen" {
  tab = open_tab("/")
  tab.type("Day for Sunday lunch", "Today")
  tab.click(css("#plan [aria-label='Download now: Sunday lunch']"))
  expect balances(tab) == ["193 MB", "250 MB", "300 MB"]
}

test "a download that's left beyond an earlier arrival still shows its own day" {
  tab = open_tab("/")
  tab.click("Voyage settings")
  tab.type("Day you arrive", "2027-03-03")
  tab.click("Save voyage")
  expect tab.texts(css("[aria-label='Day for Sunday lunch'] option"))
    == ["Today", "Tomorrow", "Fri 5 Mar"]
  expect plan_for(tab, "Fri 5 Mar")[0] == "Sunday lunch"
}

test "a guess is marked as one, whether one voucher pays for it, or two, or none" {
  tab = at_sea([("B", "130", "2027-03-20")])
  add_video(tab, "Play", "120")
  choose(tab, "Play", "smaller")
  expect plan_for(tab, "Today") == ["Play", "Smaller · about 24 MB from B"]
  enter_voucher(tab, "A", "10", "2027-03-19")
  expect plan_for(tab, "Today")[1] == "Smaller · about 24 MB: 10 MB from A + 14 MB from B"
  tab.click("Edit B")
  tab.click("Remove")
  tab.click("Go ahead anyway")
  expect plan_for(tab, "Today")[1] == "There isn’t about 24 MB left on this day."
}

test "the list of days and the chart run to port, within their limits" {
  (port_day, days, last_day, columns) =
    each(("2027-06-01", 60, "Thu 29 Apr", 21), ("2027-03-03", 2, "Tomorrow", 7))
  tab = with_recital(:scheduled(:full, march(1)))
  tab.click("Voyage settings")
  tab.type("Day you arrive", port_day)
  tab.click("Save voyage")
  listed = tab.texts(css("[aria-label='Day for Recital'] option"))
  expect listed.size == days and listed.first() == "Today" and listed.last() == last_day
  expect tab.count(css(".waterline li")) == columns
}
