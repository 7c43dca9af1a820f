import test_tabs { BrowserTab, css, open_tab, wait }
import ../helpers {
  at_sea, correct_voucher, five_messages, opened_on, pass_midnight_unnoticed, plan_for_me, proposed,
  question, reopened_before_midnight, status_of, store, stored, totals, until, with_five_waiting,
  with_recital,
}
import ../rules/fixtures { sent }

with test_tabs

fn statuses(tab: BrowserTab) -> List<Text> { five_messages().map(it => status_of(tab, it.title)) }

fn rows(tab: BrowserTab, list: Str) -> List<Text> { tab.texts(css(".{list} .names > *")) }

const first_proposal: List<Text> = [
  "Meme: Smaller", "Roof: Full size", "Recital: Smaller", "Dance: Smaller",
]

test "a proposal is shown in full, accepted with no warning, and undone in one step" {
  tab = with_five_waiting()
  plan_for_me(tab)
  expect rows(tab, "proposed") == [
    "Meme from Chat", "Smaller · 10 MB · Today",
    "Roof from Liza", "Full size · 50 MB · Tomorrow",
    "Recital from Bea", "Smaller · 120 MB · Wed 3 Mar",
    "Dance from Chat", "Smaller · 20 MB · Thu 4 Mar",
  ]
  expect tab.texts(css(".planner h3")) == ["To download (4 of 5)", "Stays waiting (1)"]
  expect rows(tab, "staying") == ["Karaoke from Chat", "Its smaller version is 40 MB"]
  expect totals(tab) == ["200 MB in all, or 40 min of video calling", "0 MB would last past port"]

  tab.click("Accept this plan")
  expect question(tab) == "" and tab.count(css(".planner")) == 0
  expect statuses(tab) == [
    "Scheduled today",
    "Scheduled on Thu 4 Mar",
    "Waiting",
    "Scheduled on Wed 3 Mar",
    "Scheduled tomorrow",
  ]
  expect tab.texts(css(".overview .amount")) == ["100 MB", "200 MB", "0 MB", "0 MB"]
  expect tab.is_visible("All 20 min covered")

  tab.click("Undo")
  expect statuses(tab) == List.filled(5, "Waiting") and tab.is_disabled("Undo")
}

test "closing a proposal schedules nothing, and forgets what he left out" {
  tab = with_five_waiting()
  saved = stored(tab)
  plan_for_me(tab)
  tab.click("Leave out Roof")
  if each(true, false) { tab.click("Close") } else { tab.press("escape") }
  expect tab.count(css(".planner")) == 0 and stored(tab) == saved
  plan_for_me(tab)
  expect proposed(tab) == first_proposal
}

test "leaving a message out, or putting it back, works the proposal out again" {
  tab = with_five_waiting()
  plan_for_me(tab)
  tab.click("Leave out Recital")
  expect proposed(tab)
    == ["Meme: Full size", "Roof: Full size", "Dance: Full size", "Karaoke: Smaller"]
  expect rows(tab, "staying") == ["Recital from Bea", "You left it out"]
  expect totals(tab) == ["180 MB in all, or 36 min of video calling", "20 MB would last past port"]
  tab.click("Put back Recital")
  expect proposed(tab) == first_proposal

  tab.click("Leave out Recital")
  tab.click("Accept this plan")
  expect status_of(tab, "Recital") == "Waiting" and status_of(tab, "Karaoke") != "Waiting"
}

const fresh_notice = "Your voyage or the date has changed, so this is a fresh proposal."

test "another tab's change brings a fresh proposal, which can't be accepted before he's seen it" {
  tab = with_five_waiting()
  plan_for_me(tab)
  expect not tab.is_visible(fresh_notice)
  correct_voucher(open_tab("/"), "B", "250")
  expect tab.is_visible(fresh_notice) and tab.is_disabled("Accept this plan")
  expect statuses(tab) == List.filled(5, "Waiting")
  expect proposed(tab)
    == ["Meme: Full size", "Roof: Full size", "Dance: Smaller", "Karaoke: Smaller"]
  expect totals(tab) == ["140 MB in all, or 28 min of video calling", "10 MB would last past port"]

  wait(1s)
  tab.click("Accept this plan")
  expect tab.texts(css(".overview .amount")) == ["100 MB", "140 MB", "0 MB", "10 MB"]
}

test "a proposal isn't accepted over a save that this tab hasn't heard of" {
  (tab, other) = (with_five_waiting(), open_tab("/", browser: "phone"))
  store(other, stored(tab))
  plan_for_me(tab)
  correct_voucher(other, "B", "900")
  store(tab, stored(other), is_heard: false)
  tab.click("Accept this plan")
  expect tab.is_visible(fresh_notice) and proposed(tab).size == 5
  expect stored(tab) == stored(other)
}

test "a proposal that's accepted just after midnight is worked out again for the new day" {
  vouchers = [until("A", 30, 1), until("B", 10, 20)]
  tab = reopened_before_midnight(opened_on(vouchers, [], five_messages()))
  plan_for_me(tab)
  pass_midnight_unnoticed(tab)
  expect proposed(tab) == ["Meme: Smaller", "Dance: Smaller"]
  tab.click("Accept this plan")
  expect tab.is_visible(fresh_notice) and proposed(tab) == ["Meme: Smaller"]
  expect statuses(tab) == List.filled(5, "Waiting")
}

fn why_empty_in(tab: BrowserTab) -> List<Text> {
  expect not tab.is_visible("Accept this plan")
  tab.texts(css(".planner .blank"))
}

test "an empty proposal says so, and why" {
  empty = at_sea([("B", "300", "2027-03-20")])
  plan_for_me(empty)
  expect why_empty_in(empty) == ["There’s nothing to propose. No messages are waiting."]

  tab = opened_on([until("B", 10, 20)], [], five_messages()[..2])
  plan_for_me(tab)
  tab.click("Leave out Meme")
  expect why_empty_in(tab)
    == ["There’s nothing to propose. Nothing fits in the data that you can spare."]
}

test "a proposal is empty if he leaves every message out" {
  tab = with_recital(:waiting)
  plan_for_me(tab)
  tab.click("Leave out Recital")
  expect why_empty_in(tab) == ["There’s nothing to propose. You’ve left every message out."]
  expect totals(tab) == ["200 MB would last past port"]
}

test "on a small phone with 40 messages, the ranks, the totals and the buttons stay in view" {
  set_time_limit(2m)
  messages = List.filled_by(40, id => sent(id, "{"W".repeat(59)}{id % 7}", 50, 10))
  tab = opened_on([until("B", 1000, 20)], [], messages)
  tab.resize(340, 600)
  plan_for_me(tab)
  tab.click("Leave out video 39")
  expect not tab.overflows_horizontally(css(".planner .middle"))
  for target in ["[role=tablist]", "header button", ".totals", "footer button"] {
    box = tab.bounding_box(css(".planner {target}"))
    expect box.x >= 0.0
      and box.y >= 0.0
      and box.x + box.width <= 340.0
      and box.y + box.height <= 600.0
  }

  tab.click("Ranks and what to keep")
  expect not tab.overflows_horizontally(css(".planner .middle"))
  tab.click("Proposal")
  tab.click("Accept this plan")
  expect tab.texts(css(".tally")) == ["1 waiting, 39 scheduled"]
}
