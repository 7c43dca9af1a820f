// What's saved, and how a tab copes with another's saves, a full device or no connection.
import test_tabs { css, open_tab }
import ./helpers {
  balances, choose, download, enter_voucher, saved_without_ranks, set_sail, stale_download,
  status_of, store, stored,
}

with test_tabs

test "a download that two tabs are both warned about is charged once" {
  (tab, other) = (open_tab("/"), open_tab("/"))
  choose(tab, "Recognition Day", "full")
  tab.click("Go ahead anyway")
  download(tab, "Recognition Day")
  download(other, "Recognition Day")
  tab.click("Go ahead anyway")
  other.click("Go ahead anyway")
  expect other.is_visible(stale_download)
  expect balances(other) == ["0 MB", "30 MB", "300 MB"]
}

test "a change is made to what's saved, even if this tab hasn't heard of it" {
  (tab, other) = (open_tab("/"), open_tab("/", browser: "phone"))
  enter_voucher(other, "Gift", "10", "2027-03-02")
  choose(tab, "Fiesta karaoke", "smaller")
  store(tab, stored(other), is_heard: false)
  download(tab, "Sunday lunch")
  expect balances(tab) == ["3 MB", "200 MB", "250 MB", "300 MB"]
  tab.click("Undo")
  tab.click("Go ahead anyway")
  expect balances(tab)[0] == "10 MB" and tab.is_disabled("Undo")
}

test "he's told if what was saved can't be read" {
  tab = open_tab("/")
  store(tab, "\{broken")
  tab.reload()
  expect tab.is_visible("Your saved voyage couldn’t be read, so this is the sample.")
}

test "starting anew keeps a copy of what couldn't be read" {
  tab = open_tab("/")
  store(tab, "\{broken")
  tab.reload()
  set_sail(tab, "Durban", "2027-03-11")
  expect tab.texts(css("h1")) == ["10 days to Durban"]
  expect tab.stored(:unsent, "logbook.unread") == "\{broken"
}

test "he's told if the device is full, and his changes are saved once there's room" {
  tab = open_tab("/")
  tab.set_storage_full(true)
  set_sail(tab, "Durban", "2027-03-11")
  enter_voucher(tab, "Card", "100", "2027-03-20")
  expect tab.has_text(css("body"), "Your changes couldn't be saved on this device.")
  tab.set_storage_full(false)
  enter_voucher(tab, "Gift", "50", "2027-03-21")
  tab.reload()
  expect balances(tab) == ["100 MB", "50 MB"]
}

test "a stale Sail on a day doesn't move the date of a voyage that another tab has begun" {
  (tab, other) = (open_tab("/"), open_tab("/", browser: "phone"))
  set_sail(other, "Durban", "2027-03-11")
  store(tab, stored(other), is_heard: false)
  tab.click("Sail on a day")
  expect tab.texts(css("h1")) == ["10 days to Durban"]
}

test "once the page has loaded, it opens and keeps count with no connection" {
  tab = open_tab("/")
  enter_voucher(tab, "Gift", "10", "2027-03-02")
  tab.set_network(:offline)
  tab.reload()
  download(tab, "Sunday lunch")
  tab.reload()
  expect balances(tab) == ["3 MB", "200 MB", "250 MB", "300 MB"]
}

test "a voyage that was saved before there were ranks opens with all that it had" {
  tab = open_tab("/")
  store(tab, saved_without_ranks)
  tab.reload()
  expect tab.texts(css("h1")) == ["14 days to Durban"] and balances(tab) == ["300 MB"]
  expect tab.texts(css("#calls b + small")) == ["Wed 10 Mar · 20 min of video"]
  expect status_of(tab, "Recital") == "Waiting" and status_of(tab, "Roof") == "Scheduled tomorrow"
}
