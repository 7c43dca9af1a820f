import json
import test_tabs { BrowserTab, css, open_tab, wait }
import ../helpers {
  balances, call_with_bea, call_with_nanay, choice_text, choose, download, march, opened_on,
  pass_midnight_unnoticed, pick_from_menu, plan_for, question, reopened_after,
  reopened_before_midnight, stale_batch, stale_download, status_of, store, store_voyage, stored,
  until, voucher_lines,
}
import ../rules/call { Call }
import ../rules/fixtures { sent, video }
import ../rules/logbook { Logbook }
import ../rules/voyage { Voyage }
import ../rules/wallet { Voucher }

with test_tabs

// The first three are down for today, and come to 100 MB. Recital is for 3 March, and Karaoke
// waits.
fn five_with_three_due() -> List<Message> {
  [
    Message { ..sent(1, "Chat", 30, 10), title: "Meme", status: :scheduled(:full, march(1)) },
    Message { ..sent(2, "Liza", 50, 45), title: "Roof", status: :scheduled(:full, march(1)) },
    Message { ..sent(3, "Chat", 60, 20), title: "Dance", status: :scheduled(:smaller, march(1)) },
    Message {
      ..sent(4, "Bea", 400, 120),
      title: "Recital",
      status: :scheduled(:smaller, march(3)),
    },
    Message { ..sent(5, "Chat", 90, 40), title: "Karaoke" },
  ]
}

fn a_and_b() -> List<Voucher> { [until("A", 60, 4), until("B", 300, 20)] }

fn with_three_due() -> BrowserTab { opened_on(a_and_b(), [], five_with_three_due()) }

fn button_texts(tab: BrowserTab) -> List<Text> { tab.texts(css(".download-all")) }

fn press(tab: BrowserTab) { tab.click(css("[data-day='Today'] .download-all")) }

// The title and the badge of each message that's been downloaded.
fn downloaded(tab: BrowserTab) -> List<Text> {
  tab.click(css("#messages [role=tab]:nth-of-type(2)"))
  lines = tab.texts(css(".message h3")).map(title => "{title}: {status_of(tab, title)}")
  tab.click(css("#messages [role=tab]:nth-of-type(1)"))
  lines
}

fn expect_three_counted(tab: BrowserTab) {
  expect downloaded(tab) == [
    "Meme: Full size, downloaded today",
    "Roof: Full size, downloaded today",
    "Dance: Smaller, downloaded today",
  ]
  expect balances(tab) == ["0 MB", "260 MB"] and button_texts(tab) == []
  expect status_of(tab, "Recital") == "Scheduled on Wed 3 Mar"
  expect status_of(tab, "Karaoke") == "Waiting"
}

test "Download all counts today's downloads, and leaves the other messages alone" {
  tab = with_three_due()
  expect button_texts(tab) == ["Download all 3 (100 MB)"]
  if each(false, true) { tab.double_click("Download all 3 (100 MB)") } else { press(tab) }
  expect tab.is_visible("Counted 3 messages, 100 MB in all. Now open them in your chat app.")
  expect_three_counted(tab)
  tab.reload()
  expect_three_counted(tab)
}

test "the button goes once it would cover only one" {
  tab = with_three_due()
  download(tab, "Meme")
  expect button_texts(tab) == ["Download all 2 (70 MB)"]
  wait(1s)
  download(tab, "Roof")
  expect button_texts(tab) == []
  expect tab.is_visible(css("#plan [aria-label='Download now: Dance']"))
}

test "downloads left over from earlier days are counted today, from the vouchers that still work" {
  (date, left) = each((3, "0 MB, 140 MB"), (5, "80 MB"))
  tab = reopened_after(with_three_due(), date - 1)
  expect button_texts(tab) == ["Download all 4 (220 MB)"]
  press(tab)
  expect balances(tab).join(", ") == left
  expect downloaded(tab) == [
    "Meme: Full size, downloaded today",
    "Roof: Full size, downloaded today",
    "Dance: Smaller, downloaded today",
    "Recital: Smaller, downloaded today",
  ]
}

test "a download that there's no data for isn't covered, and stays scheduled" {
  tab = opened_on([until("A", 60, 4)], [], five_with_three_due())
  expect plan_for(tab, "Today")[3..5] == ["Roof", "There isn’t 50 MB left on this day."]
  expect button_texts(tab) == ["Download all 2 (50 MB)"]
  press(tab)
  expect downloaded(tab)
    == ["Meme: Full size, downloaded today", "Dance: Smaller, downloaded today"]
  expect balances(tab) == ["10 MB"] and status_of(tab, "Roof") == "Scheduled today"
}

test "today's call is still to be made, with all its data" {
  tab = opened_on(a_and_b(), [Call { ..call_with_bea(), day: march(1) }], five_with_three_due())
  expect button_texts(tab) == ["Download all 3 (100 MB)"]
  press(tab)
  expect_three_counted(tab)
  expect plan_for(tab, "Today") == ["Call Bea, 20 min", "100 MB from B"]
}

test "a download that another tab moves to tomorrow is no longer covered" {
  (tab, other) = (with_three_due(), open_tab("/"))
  other.type("Day for Dance", "Tomorrow")
  expect button_texts(tab) == ["Download all 2 (80 MB)"]
  press(tab)
  expect balances(tab) == ["0 MB", "280 MB"] and status_of(tab, "Dance") == "Scheduled tomorrow"
}

test "one Undo names them all, and then takes them all back" {
  tab = with_three_due()
  press(tab)
  tab.click("Undo")
  expect question(tab)
    == "Undo something that used data? This takes back your 3 downloads "
      + "(“Meme”, “Roof”, “Dance”), and counts their 100 MB as unspent."

  tab.click("Go back")
  expect_three_counted(tab)
  tab.click("Undo")
  tab.click("Go ahead anyway")
  expect balances(tab) == ["60 MB", "300 MB"] and button_texts(tab) == ["Download all 3 (100 MB)"]
  expect downloaded(tab) == [] and tab.is_disabled("Undo")
}

// The call has 280 MB reserved on B, and today's downloads would leave that with 260.
fn with_a_long_call() -> BrowserTab {
  opened_on(a_and_b(), [Call { ..call_with_bea(), minutes: 56 }], five_with_three_due())
}

test "if the total takes a call's data, one warning comes before anything is counted" {
  tab = with_a_long_call()
  press(tab)
  expect question(tab).contains("Your call with Bea on Wed 10 Mar would lose 4 min.")
  tab.click("Go back")
  expect balances(tab) == ["60 MB", "300 MB"] and downloaded(tab) == []
  press(tab)
  tab.click("Go ahead anyway")
  expect_three_counted(tab)
}

test "if two tabs both press it, the messages are counted once" {
  (tab, other) = (with_a_long_call(), open_tab("/"))
  press(tab)
  press(other)
  tab.click("Go ahead anyway")
  other.click("Go ahead anyway")
  expect other.is_visible(stale_batch)
  expect_three_counted(other)
}

test "a download that another tab adds while he reads the warning isn't counted" {
  (tab, other) = (with_a_long_call(), open_tab("/"))
  press(tab)
  other.type("Day for Recital", "Today")
  tab.click("Go ahead anyway")
  expect downloaded(tab).size == 3 and balances(tab) == ["0 MB", "260 MB"]
  expect status_of(tab, "Recital") == "Scheduled today"
}

test "none is counted if one has changed in a save that this tab hasn't heard of" {
  tab = with_three_due()
  status = each(`{"scheduled":["full",20878]}`, `{"scheduled":["smaller",20879]}`, `"skipped"`)
  saved = stored(tab).map(it => it.replace(`{"scheduled":["smaller",20878]}`, status))
  store(tab, saved, is_heard: false)
  press(tab)
  expect tab.is_visible(stale_batch)
  expect balances(tab) == ["60 MB", "300 MB"] and downloaded(tab) == []
}

test "a page that still shows yesterday counts what it showed, from today's vouchers" {
  var messages = five_with_three_due()
  messages[3].status = :scheduled(:smaller, march(2))
  tab = reopened_before_midnight(opened_on([until("A", 60, 1), until("B", 300, 20)], [], messages))
  pass_midnight_unnoticed(tab)
  expect button_texts(tab) == ["Download all 3 (100 MB)"]
  press(tab)
  expect voucher_lines(tab).has("Ended yesterday, with 60 MB unused")
    and balances(tab) == ["200 MB"]
  expect status_of(tab, "Recital") == "Scheduled today"
}

// Meme's smaller version is now a guess of 6 MB, and Dance's is one of 12.
fn two_guesses() -> List<Message> {
  var messages = five_with_three_due()
  messages[0] = Message {
    ..messages[0],
    smaller_size: 6000,
    status: :scheduled(:smaller, march(1)),
  }

  messages[2].smaller_size = 12_000
  messages
}

fn with_two_guesses() -> BrowserTab {
  opened_on(a_and_b(), [Call { ..call_with_bea(), minutes: 56 }], two_guesses())
}

fn give_sizes(tab: BrowserTab, meme: Str, dance: Str) {
  tab.type("Real size of “Meme”", meme)
  tab.type("Real size of “Dance”", dance)
  tab.click("Count all 3")
}

fn is_as_it_began(tab: BrowserTab) -> Bool {
  balances(tab) == ["60 MB", "300 MB"] and button_texts(tab) == ["Download all 3 (about 68 MB)"]
}

test "one form asks for the real size of each guess, and nothing is counted without them all" {
  tab = with_two_guesses()
  press(tab)
  expect tab.count(css(".form-dialog input")) == 2 and is_as_it_began(tab)
  expect tab.value("Real size of “Meme”") == "6 MB" and tab.value("Real size of “Dance”") == "12 MB"
  give_sizes(tab, "7", "")
  expect tab.is_visible("Write a size, such as 12.5 MB or 1 GB.")
  expect tab.is_visible("Nothing is counted until the marked sizes are corrected.")
  give_sizes(tab, "31", "12")
  expect tab.is_visible("The smaller version can’t be larger than the full one, which is 30 MB.")
  tab.click("Cancel")
  expect is_as_it_began(tab) and tab.is_disabled("Undo")
  press(tab)
  tab.click("Count all 3")
  expect question(tab) == "" and balances(tab) == ["0 MB", "292 MB"]
}

test "the real sizes are warned about, charged and kept, and one Undo takes it all back" {
  tab = with_two_guesses()
  press(tab)
  give_sizes(tab, "9", "31")

  // With Recital's 120 MB, these leave the call 150 MB, where the guesses left it 172.
  expect question(tab).contains("Your call with Bea on Wed 10 Mar would lose 4 min.")
  tab.click("Go back")
  expect is_as_it_began(tab)
  tab.click("Count all 3")
  tab.click("Go ahead anyway")
  expect tab.is_visible("Counted 3 messages, 90 MB in all. Now open them in your chat app.")
  expect balances(tab) == ["0 MB", "270 MB"] and not tab.is_visible("Count all 3")
  tab.click("Downloaded (3)")
  tab.click("Put back Dance")
  tab.click("Queue (3)")
  expect choice_text(tab, "Dance", "smaller")[0] == "Smaller 31 MB"
  tab.click("Undo")
  tab.click("Undo")
  expect question(tab).ends_with("and counts their 90 MB as unspent.")
  tab.click("Go ahead anyway")
  expect is_as_it_began(tab) and tab.is_disabled("Undo")
}

test "none is counted if the real sizes come to more than there is" {
  tab = opened_on([until("A", 70, 4)], [], two_guesses())
  press(tab)
  give_sizes(tab, "6", "15")
  expect tab.is_visible("Your vouchers don’t have enough data for that.")
  expect balances(tab) == ["70 MB"]
}

test "none is counted if another tab changes a version while he's giving the sizes" {
  (tab, other) = (with_two_guesses(), open_tab("/"))
  press(tab)
  choose(other, "Roof", "smaller")
  give_sizes(tab, "6", "12")
  expect tab.is_visible(stale_batch) and balances(tab) == ["60 MB", "300 MB"]
}

test "a double click doesn't press the control that takes the button's place" {
  tab = opened_on(a_and_b(), [Call { ..call_with_bea(), day: march(1) }], five_with_three_due())
  tab.resize(1280, 800)

  // I called moves up to the end of the button.
  tab.point_at(css(".download-all"), tab.bounding_box(css(".download-all")).width - 40.0, 20.0)
  tab.double_click(css(".download-all"))
  expect tab.count(css("dialog")) == 0
  expect_three_counted(tab)
}

test "on a small phone with 40 guesses, the button is large, and its form and its Undo can be used" {
  set_time_limit(2m)
  messages = List.filled_by(40, id => Message {
    ..sent(id, "Chat", 500, 100),
    title: "{"W".repeat(58)}{id}",
    status: :scheduled(:smaller, march(1)),
  })

  tab = opened_on([until("B", 5000, 20)], [], messages)
  tab.resize(340, 600)
  expect button_texts(tab) == ["Download all 40 (about 4,000 MB)"]
  box = tab.bounding_box(css(".download-all"))
  expect box.height >= 44.0 and box.width >= 260.0 and not tab.overflows_horizontally(css("html"))
  tab.tap(css(".download-all"))
  expect not tab.overflows_horizontally(css(".form-dialog"))
  tab.click("Count all 40")
  expect balances(tab) == ["1,000 MB"]
  tab.click("Undo")
  expect not tab.overflows_horizontally(css("dialog.confirm"))
  tab.click("Go ahead anyway")
  expect balances(tab) == ["5,000 MB"]
}

// He has pressed Download now on Recital, and is reading its warning.
fn warned_about_recital() -> BrowserTab {
  recital = Message {
    ..sent(1, "Bea", 140, 30),
    title: "Recital",
    status: :scheduled(:full, march(1)),
  }

  tab = opened_on([until("B", 200, 20)], [call_with_nanay()], [recital])
  download(tab, "Recital")
  tab
}

fn resize_recital(tab: BrowserTab, size: Str) {
  pick_from_menu(tab, "Recital", "Edit")
  tab.type("Full size", size)
  tab.click("Save message")
  if question(tab) != "" { tab.click("Go ahead anyway") }
}

test "Download now counts nothing if another tab changes the size or the version under its warning" {
  (tab, other) = (warned_about_recital(), open_tab("/"))
  match each("190", "90", "smaller") {
    "smaller" => choose(other, "Recital", "smaller")
    size => resize_recital(other, size)
  }

  tab.click("Go ahead anyway")
  expect question(tab) == "" and tab.is_visible(stale_download)
  expect balances(tab) == ["200 MB"] and status_of(tab, "Recital") == "Scheduled today"
}

test "a new press of Download now warns of the new size, takes it and reports it" {
  tab = warned_about_recital()
  resize_recital(open_tab("/"), "190")
  tab.click("Go ahead anyway")
  download(tab, "Recital")
  expect question(tab).contains("Your call with Nanay on Wed 10 Mar would lose 18 min.")
  tab.click("Go ahead anyway")
  expect tab.is_visible("Counted 190 MB. Now open “Recital” in your chat app.")
  expect balances(tab) == ["10 MB"]
}

type Route = from_card | from_plan | with_real_size

// What another tab does while he's downloading Recital.
table Interruption | is_about_recital: Bool {
  rename           | true
  resize           | true
  other_version    | true
  postpone         | true
  let_wait         | true
  skip             | true
  get_on_wifi      | true
  skip_other       | false
  shorten_call     | false
  rename_voucher   | false
}

fn interrupt(edit voyage: Voyage, how: Interruption, other_version: Version) {
  edit recital = voyage.messages[1]
  match how {
    :rename => recital.title = "Concert"
    :resize => recital.full_size += 100
    :other_version => recital.status = :scheduled(other_version, march(1))
    :postpone => if recital.status is :scheduled(version, _) {
      recital.status = :scheduled(version, march(2))
    }
    :let_wait => recital.status = :waiting
    :skip => recital.status = :skipped
    :get_on_wifi => recital.status = :downloaded(:full, march(1))
    :skip_other => voyage.messages[0].status = :skipped
    :shorten_call => voyage.calls[0].minutes = 19
    :rename_voucher => voyage.vouchers[0].name = "Card"
  }
}

test "a download is counted, as reported, just if another tab has left that message alone" {
  set_time_limit(2m)
  (route, how, is_heard) = (each(Route.all), each(Interruption.all), each(true, false))
  (version, other_version): (Version, Version) = if route == :with_real_size {
    (:smaller, :full)
  } else {
    (:full, :smaller)
  }

  lunch = video(1, 10, status: :scheduled(:full, march(1)))
  recital = Message { ..video(2, 140, status: :scheduled(version, march(1))), title: "Recital" }
  tab = opened_on([until("B", 200, 20)], [call_with_nanay()], [lunch, recital])
  tab.click(
    css(
      "{if route == :from_plan { "#plan" } else { "#messages" }} [aria-label='Download now: Recital']"
    )
  )
  if route == :with_real_size {
    tab.type("Real size", "140")
    tab.click("Count this download")
  }

  var voyage = json.decode<Logbook>(stored(tab) else panic("it's saved")).voyage
  interrupt(edit voyage, how, other_version)
  store_voyage(tab, voyage, is_heard: is_heard)
  saved = stored(tab)
  tab.click("Go ahead anyway")
  if how.is_about_recital {
    expect tab.is_visible(stale_download) and stored(tab) == saved
  } else {
    if question(tab) != "" { tab.click("Go ahead anyway") }
    expect tab.is_visible("Counted 140 MB. Now open “Recital” in your chat app.")
    expect balances(tab) == ["60 MB"]
  }
}
