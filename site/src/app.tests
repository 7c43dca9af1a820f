import test_tabs { BrowserTab, css, open_tab }
import ./helpers {
  balances, call_with_nanay, download, enter_call, enter_message, enter_voucher, march, opened_on,
  plan_for_me, question, until,
}
import ./rules/fixtures { sent, video }
import ./rules/message { Message }

with test_tabs

test "the page fits a small phone, even with long names and large sizes" {
  set_time_limit(2m)
  tab = open_tab("/")
  tab.resize(340, 700)
  long = "W".repeat(60)
  enter_voucher(tab, long, "900 GB", "2027-03-02")
  enter_call(tab, long, "2027-03-01", "1440")
  tab.click("Add message")
  enter_message(tab, long, "899 GB")
  expect tab.count(css(".notice.expiry")) == 1
  expect not tab.overflows_horizontally(css("html"))
}

test "whatever has a tooltip can take the focus" {
  tab = open_tab("/")
  expect tab.count(css("[data-tip]")) > 0
  expect tab.count(css(":is([data-tip], [title]):not(button, a[href], input, select, [tabindex])"))
    == 0
}

// Three lines of a question's text are less than this many pixels high.
const first_lines = 70.0

// The top and the bottom of the part of a question that's in the window, and clear of its buttons.
fn readable_part(tab: BrowserTab, window_height: Int) -> (F64, F64) {
  (frame, buttons) =
    (tab.bounding_box(css("dialog.confirm")), tab.bounding_box(css(".confirm-buttons")))
  (max(0.0, frame.y), min(min(F64(window_height), frame.y + frame.height), buttons.y))
}

fn expect_start_in_sight(tab: BrowserTab, window_height: Int) {
  (top, bottom) = readable_part(tab, window_height)
  text = tab.bounding_box(css("dialog.confirm p"))
  expect top <= tab.bounding_box(css("dialog.confirm h2")).y
  expect text.y + min(text.height, first_lines) <= bottom
  expect not tab.overflows_horizontally(css("dialog.confirm"))
}

fn expect_end_within_reach(tab: BrowserTab, window_height: Int) {
  tab.scroll_by(css("dialog.confirm"), 0.0, 100_000.0)
  (top, bottom) = readable_part(tab, window_height)
  text = tab.bounding_box(css("dialog.confirm p"))
  expect top < text.y + text.height <= bottom
  for button in tab.bounding_boxes(css(".confirm-buttons button")) {
    expect top <= button.y and button.y + button.height <= F64(window_height)
  }
}

test "a warning that lists 18 photos opens at the call that it cuts" {
  set_time_limit(2m)
  (width, height) = each((390, 750), (360, 640), (740, 300))
  photos = List.filled_by(20, at => Message {
    ..sent(at + 1, "Liza", 10, 2),
    title: "Family photos {at + 1}",
    kind: :photo,
  })

  recital = Message { ..video(0, 500), title: "Recital" }
  tab = opened_on([until("B", 420, 20)], [call_with_nanay()], [recital] + photos)
  tab.resize(width, height)
  plan_for_me(tab)
  tab.click("Accept this plan")
  download(tab, "Recital")
  tab.type("Real size", "400 MB")
  tab.click("Count this download")
  expect question(tab).starts_with(
    "Cut your call with Nanay short? Your call with Nanay on Wed 10 Mar would lose 20 min."
  )
  expect photos.count(photo => question(tab).contains("“{photo.title}”")) == 18
  expect_start_in_sight(tab, height)
  expect_end_within_reach(tab, height)
  tab.click("Go back")
  expect balances(tab) == ["420 MB"]
}

test "Undo's question about 40 downloads opens at its heading" {
  set_time_limit(2m)
  photos = List.filled_by(40, at => Message {
    ..sent(at, "Liza", 10, 2),
    title: "Family photos from the fiesta at Lola’s house {at + 1}",
    kind: :photo,
    status: :scheduled(:full, march(1)),
  })

  tab = opened_on([until("B", 900, 20)], [], photos)
  tab.resize(360, 640)
  tab.click("Download all 40 (400 MB)")
  tab.click("Undo")
  asked = question(tab)
  expect asked.starts_with("Undo something that used data?")
  expect photos.all(photo => asked.contains("“{photo.title}”"))
  expect asked.ends_with("and counts their 400 MB as unspent.")
  expect_start_in_sight(tab, 640)
  expect_end_within_reach(tab, 640)
  tab.click("Go ahead anyway")
  expect balances(tab) == ["900 MB"]
}
