import test_tabs { BrowserTab, css, open_tab }
import ../helpers { enter_voucher, pick_from_menu, plan_for, sail, status_of }

with test_tabs

fn offers_on(tab: BrowserTab, day: Str) -> List<Text> {
  tab.texts(css("[data-day='{day}'] .offer"))
}

test "waiting messages come back under the expiry that would pay for them" {
  tab = open_tab("/")
  expect offers_on(tab, "Thu 4 Mar")
    == ["Spelling bee practice (full size, 6 MB)", "Miggy’s first steps (full size, 186 MB)"]
  expect offers_on(tab, "Tue 9 Mar") == ["Recognition Day (smaller, 84 MB)"]
  tab.click("Schedule Spelling bee practice (full size, 6 MB)")
  expect status_of(tab, "Spelling bee practice") == "Scheduled on Wed 3 Mar"
  expect plan_for(tab, "Thu 4 Mar")[0] == "53.6 MB would expire unused"
}

test "a skipped message doesn't come back" {
  tab = open_tab("/")
  pick_from_menu(tab, "Miggy’s first steps", "Skip it")

  // 282.6 MB would expire, and Kuya Jun's turn comes before Bea's second message.
  expect tab.texts(css(".offer"))
    == ["Spelling bee practice (smaller, 2 MB)", "Fiesta karaoke (smaller, 280 MB)"]
}

test "an expiry that's near is announced, and its messages can be scheduled together" {
  tab = open_tab("/")
  expect tab.count(css(".notice.expiry")) == 0
  enter_voucher(tab, "Gift", "12.4", "2027-03-01")
  expect tab.texts(css(".notice.expiry .names > *")) == [
    "10 MB of Gift is lost unless you use it today.",
    "Back from waiting: Spelling bee practice (full size, 6 MB); Miggy’s first steps (full size, 186 MB).",
  ]
  expect status_of(tab, "Miggy’s first steps") == "Back from waiting"

  tab.click("Schedule them")
  expect status_of(tab, "Spelling bee practice") == "Scheduled today"
  expect status_of(tab, "Miggy’s first steps") == "Scheduled today"
  expect status_of(tab, "Recognition Day") == "Waiting"
  expect tab.count(css(".notice.expiry")) == 0
}

test "the announcement comes two days before the voucher's last day" {
  tab = open_tab("/")
  sail(tab, 1)
  expect tab.is_visible("59.6 MB of Crew allowance is lost unless you use it by Thu 4 Mar.")
}

test "an offer of the smaller version schedules just that" {
  tab = open_tab("/")
  tab.click("Schedule Recognition Day (smaller, 84 MB)")
  expect plan_for(tab, "Wed 3 Mar")[..2]
    == ["Recognition Day", "Smaller · about 84 MB from Crew allowance"]
}
