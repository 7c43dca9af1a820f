import test_tabs { BrowserTab, css, open_tab }
import ../helpers {
  add_video, choose, enter_voucher, march, notice_detail, opened_on, plan_for_me, proposed,
  reopened_after, sail, set_kept, status_of, store_voyage, totals, until,
}
import ../rules/fixtures { Backlog, sent }
import ../rules/message { Message }
import ../rules/wallet { Voucher }

with test_tabs

test "an expiry that's near is announced, and its messages can be scheduled together" {
  tab = open_tab("/")
  expect tab.count(css(".notice.expiry")) == 0
  enter_voucher(tab, "Gift", "12.4", "2027-03-01")
  expect tab.texts(css(".notice.expiry .names > *")) == [
    "10 MB of Gift is lost unless you use it today.",
    "Back from waiting: Spelling bee practice from Bea (full size, 6 MB); "
      + "Miggy’s first steps from Liza (full size, 186 MB).",
  ]
  expect status_of(tab, "Miggy’s first steps") == "Back from waiting"

  tab.click("Schedule them")
  expect status_of(tab, "Spelling bee practice") == "Scheduled today"
  expect status_of(tab, "Miggy’s first steps") == "Scheduled today"
  expect status_of(tab, "Recognition Day") == "Waiting"
  expect tab.count(css(".notice.expiry")) == 0
}

test "the announcement comes two days before the voucher's last day" {
  tab = open_tab("/")
  sail(tab, 1)
  expect tab.is_visible("59.6 MB of Crew allowance is lost unless you use it by Thu 4 Mar.")
}

// The video's smaller version is a guess of 160 MB, which is more than would expire.
fn with_one_large_video(last_date_of_a: Int, kept: Str) -> BrowserTab {
  tab = opened_on([until("A", 150, last_date_of_a), until("B", 1000, 20)], [], [])
  add_video(tab, "Wedding", "800")
  plan_for_me(tab)
  set_kept(tab, kept)
  tab.click("Close")
  tab
}

test "if nothing comes back, the notice offers a proposal" {
  tab = with_one_large_video(2, "990")
  expect tab.count(css(".offer")) == 0
  expect tab.texts(css(".notice.expiry b"))
    == ["150 MB of A is lost unless you use it by tomorrow."]
  tab.click(css(".notice.expiry button", text: "Plan for me"))
  expect tab.texts(css(".proposed small")) == ["Smaller · about 160 MB · Today"]
  expect totals(tab) == [
    "About 160 MB in all, or 32 min of video calling",
    "990 MB would last past port, and you asked to keep 990 MB",
  ]

  set_kept(tab, "0")
  expect proposed(tab) == ["Wedding: Full size"] and totals(tab)[1] == "350 MB would last past port"
}

test "the notice only names the data if there's nothing to propose" {
  tab = with_one_large_video(2, "995")
  expect tab.texts(css(".notice.expiry")) == ["150 MB of A is lost unless you use it by tomorrow."]
  plan_for_me(tab)
  expect proposed(tab) == [] and tab.has_text(css(".planner"), "There’s nothing to propose.")
}

test "a proposal is only offered from two days before the voucher's last day" {
  (last_date, notices) = each((3, 1), (4, 0))
  expect with_one_large_video(last_date, "0").count(css(".notice.expiry")) == notices
}

// The notice's sentence on each voucher.
fn losses(tab: BrowserTab) -> List<Text> { tab.texts(css(".notice.expiry b")) }

fn with_recital_waiting(last_date_of_b: Int) -> BrowserTab {
  vouchers = [until("A", 1, 1), Voucher { ..until("B", 500, last_date_of_b), id: 0 }]
  opened_on(vouchers, [], [Message { ..sent(1, "Bea", 400, 120), title: "Recital" }])
}

const loss_of_a = "1 MB of A is lost unless you use it today."

test "the notice names both vouchers that end today, and then what its offer leaves" {
  tab = with_recital_waiting(1)
  expect losses(tab) == [loss_of_a, "500 MB of B is lost unless you use it today."]
  expect notice_detail(tab) == "Back from waiting: Recital from Bea (full size, 400 MB)."
  tab.click("Schedule it")
  expect tab.texts(css(".notice.expiry")) == ["101 MB of B is lost unless you use it today."]
  expect tab.count(css(".notice.expiry button")) == 0
}

test "the notice names a later voucher from two days before its last day" {
  expect losses(with_recital_waiting(3))
    == [loss_of_a, "500 MB of B is lost unless you use it by Wed 3 Mar."]
  expect losses(with_recital_waiting(4)) == [loss_of_a]
}

test "with nothing waiting, the notice says what would expire, and moves no download" {
  clips = List.filled_by(5, at => Message {
    ..sent(at + 1, "Liza", 50, 20),
    status: :scheduled(:full, march(at + 1)),
  })

  tab = opened_on([until("B", 300, 20)], [], clips)
  enter_voucher(tab, "A", "250", "2027-03-02")
  expect losses(tab) == ["150 MB of A is lost unless you use it by tomorrow."]
  expect clips.map(clip => tab.value("Day for {clip.title}"))
    == List.filled_by(5, at => "{march(at + 1)}")
  tab.type("Day for video 3", "Tomorrow")
  expect losses(tab) == ["100 MB of A is lost unless you use it by tomorrow."]
  tab.type("Day for video 4", "Tomorrow")
  tab.type("Day for video 5", "Tomorrow")
  expect tab.count(css(".notice.expiry")) == 0
}

test "the notice names the data that a missed download can no longer use" {
  recital = Message { ..sent(1, "Bea", 150, 40), status: :scheduled(:full, march(1)) }
  tab = reopened_after(opened_on([until("A", 100, 1), until("B", 100, 3)], [], [recital]), 1)
  expect losses(tab) == ["100 MB of B is lost unless you use it by tomorrow."]
  choose(tab, recital.title, "smaller")
  expect losses(tab) == ["60 MB of B is lost unless you use it by tomorrow."]
}

// The plan's rows for data that expires on a day, in the notice's words.
fn losses_in_plan(tab: BrowserTab, day: Str, deadline: Str) -> List<Text> {
  tab.texts(css("[data-day='{day}'] .expiry .names > *")).chunks(2).map(row => {
    (amount, name) =
      (row[0].replace(" would expire unused", ""), row[1].replace("Last day of ", ""))
    "{amount} of {name} is lost unless you use it {deadline}."
  })
}

test "the notice has all that the plan shows expiring within two days, whatever is waiting" (
  backlog: Backlog,
  has_waiting: Bool,
) {
  set_time_limit(2m)
  var voyage = backlog.voyage()
  voyage.messages.retain(message => has_waiting or message.status != :waiting)
  tab = open_tab("/")
  store_voyage(tab, voyage, sample_day: backlog.today)
  last_day = words.date(backlog.today + 2)
  expected = losses_in_plan(tab, "Today", "today")
    + losses_in_plan(tab, "Tomorrow", "by tomorrow")
    + losses_in_plan(tab, last_day, "by {last_day}")

  expect losses(tab) == expected
  expect tab.count(css(".notice.expiry")) == min(1, expected.size)
  if not has_waiting { expect tab.count(css(".notice.expiry button")) == 0 }
}
