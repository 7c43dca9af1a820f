import test_tabs { BrowserTab, css, open_tab, role }
import ../helpers {
  balances, choice_text, download, march, pick_from_menu, status_of, store_voyage, with_recital,
}
import ../rules/fixtures { video, voyage_of }
import ../rules/message { Status }

with test_tabs

test "every message is on one shelf, and can be put back in the queue" {
  tab = open_tab("/")
  expect tab.texts(role(:tab)) == ["Queue (7)", "Downloaded (1)", "Skipped (1)"]
  expect tab.texts(css(".tally")) == ["4 waiting, 3 scheduled"]

  pick_from_menu(tab, "Fiesta karaoke", "Skip it")
  pick_from_menu(tab, "Recognition Day", "I got it on Wi-Fi")
  download(tab, "Sunday lunch")
  expect tab.texts(role(:tab)) == ["Queue (4)", "Downloaded (3)", "Skipped (2)"]
  expect balances(tab) == ["193 MB", "250 MB", "300 MB"]

  tab.click("Downloaded (3)")
  expect status_of(tab, "Sunday lunch") == "Smaller, downloaded today"
  tab.click("Put back Sunday lunch")
  tab.click("Skipped (2)")
  tab.click("Put back Fiesta karaoke")
  tab.click("Queue (6)")
  expect tab.texts(css(".tally")) == ["4 waiting, 2 scheduled"]
  expect balances(tab) == ["193 MB", "250 MB", "300 MB"]
}

test "clearing one shelf leaves the others" {
  tab = open_tab("/")
  tab.click("Downloaded (1)")
  tab.click("Clear this list")
  expect tab.texts(role(:tab)) == ["Queue (7)", "Downloaded (0)", "Skipped (1)"]
  expect tab.is_visible("Nothing has been downloaded yet.")
}

test "prices can be in voice minutes, but a cut is still in the call's own minutes" {
  tab = open_tab("/")
  tab.click("voice calls")
  expect choice_text(tab, "Recognition Day", "full")
    == ["Full size 420 MB", "840 min of calling", "Takes 13 min from Bea"]
}

test "a message's menu moves only that message" {
  (item, goes_to) = each(("Skip it", "Skipped (2)"), ("I got it on Wi-Fi", "Downloaded (2)"))
  tab = open_tab("/")
  pick_from_menu(tab, "Spelling bee practice", "Edit")
  tab.type("Kind", "Video")
  tab.click("Save message")

  // It now has the same sender and kind as Recognition Day.
  pick_from_menu(tab, "Spelling bee practice", item)
  tab.click(goes_to)
  expect tab.texts(css(".message h3"))[0] == "Spelling bee practice"
}

test "clearing the skipped messages leaves those that were downloaded" {
  tab = open_tab("/")
  tab.click("Skipped (1)")
  tab.click("Clear this list")
  expect tab.texts(role(:tab)) == ["Queue (7)", "Downloaded (1)", "Skipped (0)"]
}

fn store_video(tab: BrowserTab, status: Status, is_heard: Bool) {
  voyage = voyage_of([], [], [video(1, 10, status: status)])
  store_voyage(tab, voyage, sample_day: 0, is_heard: is_heard)
}

test "he's told where a message really is, even if another tab has moved it first" {
  (button, seen) = each(
    ("Skip it", Status.waiting),
    ("I got it on Wi-Fi", Status.waiting),
    ("Put back", Status.skipped),
  )
  actual =
    each(Status.waiting, Status.scheduled(:full, 1), Status.downloaded(:full, 0), Status.skipped)
  tab = open_tab("/")
  store_video(tab, seen, true)
  store_video(tab, actual, false)
  if button == "Put back" {
    tab.click("Skipped (1)")
    tab.click("Put back video 1")
  } else {
    pick_from_menu(tab, "video 1", button)
  }

  place = if tab.is_visible("Downloaded (1)") {
    "under Downloaded"
  } else if tab.is_visible("Skipped (1)") {
    "under Skipped"
  } else if actual is :scheduled(_, _) {
    "scheduled"
  } else {
    "waiting again"
  }

  expect tab.has_text(css(".toast"), "“video 1” is {place}.")
}

test "putting a message back only says that its data stays spent if it was downloaded" {
  tab = with_recital(:scheduled(:full, march(1)))
  download(tab, "Recital")
  tab.click("Downloaded (1)")
  tab.click("Put back Recital")
  expect tab.is_visible("“Recital” is waiting again. Any data that it used stays spent.")
  expect balances(tab) == ["80 MB"]
  tab.click("Queue (1)")
  pick_from_menu(tab, "Recital", "Skip it")
  tab.click("Skipped (1)")
  tab.click("Put back Recital")
  expect tab.is_visible("“Recital” is waiting again.")
}
