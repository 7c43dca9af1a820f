import test_tabs { BrowserTab, css, open_tab }
import ../helpers {
  notice_detail, opened_on, pick_from_menu, plan_for, reopened_after, status_of, until,
}
import ../rules/fixtures { sent }

with test_tabs

fn offers_on(tab: BrowserTab, day: Str) -> List<Text> {
  tab.texts(css("[data-day='{day}'] .offer"))
}

test "waiting messages come back under the expiry that would pay for them" {
  tab = open_tab("/")
  expect offers_on(tab, "Thu 4 Mar") == [
    "Spelling bee practice from Bea (full size, 6 MB)",
    "Miggy’s first steps from Liza (full size, 186 MB)",
  ]
  expect offers_on(tab, "Tue 9 Mar") == ["Recognition Day from Bea (smaller, about 84 MB)"]
  tab.click("Schedule Spelling bee practice from Bea (full size, 6 MB)")
  expect status_of(tab, "Spelling bee practice") == "Scheduled on Wed 3 Mar"
  expect plan_for(tab, "Thu 4 Mar")[0] == "53.6 MB would expire unused"
}

test "a skipped message doesn't come back" {
  tab = open_tab("/")
  pick_from_menu(tab, "Miggy’s first steps", "Skip it")

  // 282.6 MB would expire, and Kuya Jun's turn comes before Bea's second message.
  expect tab.texts(css(".offer")) == [
    "Spelling bee practice from Bea (smaller, about 2 MB)",
    "Fiesta karaoke from Kuya Jun (smaller, about 280 MB)",
  ]
}

test "an offer of the smaller version schedules just that" {
  tab = open_tab("/")
  tab.click("Schedule Recognition Day from Bea (smaller, about 84 MB)")
  expect plan_for(tab, "Wed 3 Mar")[..2]
    == ["Recognition Day", "Smaller · about 84 MB from Crew allowance"]
}

// Messages of 1 MB, 2 MB and so on, which all fit in a voucher that ends tomorrow.
fn with_notes(count: Int) -> BrowserTab {
  opened_on([until("A", 100, 2)], [], List.filled_by(count, id => sent(id, "Bea", id + 1, id + 1)))
}

test "five offers aren't folded" {
  tab = with_notes(5)
  expect offers_on(tab, "Tomorrow").size == 5
  expect notice_detail(tab).ends_with("; video 4 from Bea (full size, 5 MB).")
  expect tab.count(css(":is(.offers, .notice) [aria-expanded]")) == 0
}

test "six offers are folded, and each list can be opened and folded again" {
  tab = with_notes(6)
  expect offers_on(tab, "Tomorrow").size == 5
  expect notice_detail(tab).ends_with("; video 4 from Bea (full size, 5 MB); and 1 more.")
  expect tab.count(css(":is(.offers, .notice) [aria-expanded]")) == 2

  tab.click(css(".offers button", text: "Show all 6"))
  expect offers_on(tab, "Tomorrow")[5..] == ["video 5 from Bea (full size, 6 MB)"]
  tab.click("Show fewer")
  expect offers_on(tab, "Tomorrow").size == 5
  tab.click(css(".notice button", text: "Show all 6"))
  expect notice_detail(tab).ends_with("; video 5 from Bea (full size, 6 MB).")
}

test "a folded list is scheduled whole, in one change" {
  tab = with_notes(7)
  tab.click(each("Schedule all 7", "Schedule them"))
  expect tab.texts(css(".tally")) == ["0 waiting, 7 scheduled"]
  tab.click("Undo")
  expect tab.texts(css(".tally")) == ["7 waiting, 0 scheduled"]
}

test "messages go on coming back in port" {
  tab = reopened_after(opened_on([until("B", 300, 16)], [], [sent(1, "Bea", 50, 20)]), 14)
  expect plan_for(tab, "Today")[0] == "Wi-Fi in Durban"
  expect offers_on(tab, "Tomorrow") == ["video 1 from Bea (full size, 50 MB)"]
}
