import test_tabs { BrowserTab, css, open_tab, wait }
import ../helpers {
  add_video, at_sea, balances, choice_text, choose, download, enter_call, march, pick_from_menu,
  plan_for, question, stale_download, status_of, store, stored, with_recital,
}

with test_tabs

// Bea's call needs 100 MB of the 130, and the smaller version of a 120 MB video is down for today.
fn with_play(smaller: Str = "") -> BrowserTab {
  tab = at_sea([("B", "130", "2027-03-20")])
  enter_call(tab, "Bea", "2027-03-10", "20")
  add_video(tab, "Play", "120", smaller: smaller)
  choose(tab, "Play", "smaller")
  tab
}

fn give_size(tab: BrowserTab, size: Str) {
  tab.type("Real size", size)
  tab.click("Count this download")
}

fn is_still_a_guess(tab: BrowserTab) -> Bool {
  balances(tab) == ["130 MB"]
    and status_of(tab, "Play") == "Scheduled today"
    and choice_text(tab, "Play", "smaller")[0] == "Smaller about 24 MB"
}

test "either button asks for the real size, starting at the guess, even if he typed that himself" {
  (part, smaller) = each(("#messages", ""), ("#plan", "24"))
  tab = with_play(smaller: smaller)
  tab.reload()
  tab.click(css("{part} [aria-label='Download now: Play']"))
  expect tab.value("Real size") == "24 MB" and is_still_a_guess(tab)
  tab.click("Count this download")
  expect question(tab) == "" and balances(tab) == ["106 MB"]
  expect not tab.is_visible("Count this download")
}

test "a size that can't be read, or is above the full size, is refused" {
  tab = with_play()
  download(tab, "Play")
  for size in ["", "0", "big"] {
    give_size(tab, size)
    expect tab.is_visible("Write a size, such as 12.5 MB or 1 GB.")
  }

  give_size(tab, "121")
  expect tab.is_visible("The smaller version can’t be larger than the full one, which is 120 MB.")
  give_size(tab, "0.12 GB")
  expect question(tab).contains("would lose 18 min")
  tab.click("Go back")
  tab.click("Cancel")
  expect is_still_a_guess(tab) and not tab.is_visible("Count this download")
}

test "the size that he gives is warned about, charged and kept" {
  tab = with_play()
  download(tab, "Play")
  give_size(tab, "60")
  expect question(tab).contains("Bea on Wed 10 Mar would lose 6 min. That leaves 14 of the 20")
  tab.click("Go back")
  expect is_still_a_guess(tab)
  tab.click("Count this download")
  tab.click("Go ahead anyway")
  expect balances(tab) == ["70 MB"]
  expect tab.is_visible("Counted 60 MB. Now open “Play” in your chat app.")
  tab.click("Downloaded (1)")
  tab.click("Put back Play")
  tab.click("Queue (1)")
  expect choice_text(tab, "Play", "smaller")[0] == "Smaller 60 MB"
}

test "two days later, one Undo asks, and then takes back the charge and the size" {
  set_time_limit(2m)
  tab = with_play()
  download(tab, "Play")
  give_size(tab, "60")
  tab.click("Go ahead anyway")
  wait(48h)
  tab.click("Undo")
  expect question(tab).ends_with("your download of “Play”, and counts its 60 MB as unspent.")
  tab.click("Go back")
  expect balances(tab) == ["70 MB"] and tab.is_enabled("Undo")
  tab.click("Undo")
  tab.click("Go ahead anyway")
  expect is_still_a_guess(tab)
  choose(tab, "Play", "wait")
  tab.click("Undo")
  expect question(tab) == "" and is_still_a_guess(tab)
}

test "a smaller size of his own isn't marked or asked for" {
  tab = with_play(smaller: "25")
  expect choice_text(tab, "Play", "smaller")[0] == "Smaller 25 MB"
  expect plan_for(tab, "Today") == ["Play", "Smaller · 25 MB from B"]
  download(tab, "Play")
  expect balances(tab) == ["105 MB"]
}

test "a guess that he got on Wi-Fi isn't asked for" {
  tab = with_play()
  pick_from_menu(tab, "Play", "I got it on Wi-Fi")
  expect tab.is_visible("Downloaded (1)") and balances(tab) == ["130 MB"]
}

test "a size that two tabs both ask for is charged once" {
  (tab, other) = (with_play(), open_tab("/"))
  download(tab, "Play")
  download(other, "Play")
  give_size(tab, each("24", "10"))
  charged = balances(tab)
  give_size(other, "5")
  expect charged != ["130 MB"] and balances(other) == charged
}

test "a size that has become a guess in a save that this tab hasn't heard of isn't charged" {
  tab = with_play(smaller: "25")
  guessed = stored(tab).map(it => it.replace(":25000,", ":24000,"))
  store(tab, guessed, is_heard: false)
  download(tab, "Play")
  expect tab.is_visible(stale_download)
  expect is_still_a_guess(tab)
}

test "a guess that's down for a later day is counted today, and Undo puts it back on its day" {
  tab = with_recital(:scheduled(:smaller, march(3)), smaller: 24)
  download(tab, "Recital")
  give_size(tab, "30 MB")
  expect tab.is_visible("Counted 30 MB. Now open “Recital” in your chat app.")
  expect balances(tab) == ["170 MB"]
  tab.click("Downloaded (1)")
  expect status_of(tab, "Recital") == "Smaller, downloaded today"
  tab.click("Undo")
  expect question(tab).ends_with("your download of “Recital”, and counts its 30 MB as unspent.")
  tab.click("Go ahead anyway")
  tab.click("Queue (1)")
  expect balances(tab) == ["200 MB"] and status_of(tab, "Recital") == "Scheduled on Wed 3 Mar"
  expect plan_for(tab, "Wed 3 Mar") == ["Recital", "Smaller · about 24 MB from B"]
}
