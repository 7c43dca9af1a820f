// Where a question opens, and that he can read and answer it on a phone.
import test_tabs { BrowserTab, css, open_tab, wait }
import ./helpers {
  balances, call_with_nanay, download, enter_voucher, i_called, march, opened_on, plan_for_me,
  question, until,
}
import ./rules/call { Call }
import ./rules/fixtures { sent, video, video_call }
import ./rules/message { Message, Version }
import ./rules/wallet { Voucher }

with test_tabs

// Three lines of a question's text are less than this many pixels high.
const first_lines = 70.0

// The top and the bottom of the part of a question that's in the window, and clear of its buttons.
fn readable_part(tab: BrowserTab, window_height: Int) -> (F64, F64) {
  (frame, buttons) =
    (tab.bounding_box(css("dialog.confirm")), tab.bounding_box(css(".confirm-buttons")))
  (max(0.0, frame.y), min(min(F64(window_height), frame.y + frame.height), buttons.y))
}

fn expect_start_in_sight(tab: BrowserTab, window_height: Int) {
  (top, bottom) = readable_part(tab, window_height)
  text = tab.bounding_box(css("dialog.confirm p"))
  expect top <= tab.bounding_box(css("dialog.confirm h2")).y
  expect text.y + min(text.height, first_lines) <= bottom
  expect not tab.overflows_horizontally(css("dialog.confirm"))
}

fn expect_end_within_reach(tab: BrowserTab, window_height: Int) {
  tab.scroll_by(css("dialog.confirm"), 0.0, 100_000.0)
  (top, bottom) = readable_part(tab, window_height)
  text = tab.bounding_box(css("dialog.confirm p"))
  expect top < text.y + text.height <= bottom
  for button in tab.bounding_boxes(css(".confirm-buttons button")) {
    expect top <= button.y and button.y + button.height <= F64(window_height)
  }
}

test "a warning that lists 18 photos opens at the call that it cuts" {
  set_time_limit(2m)
  (width, height) = each((390, 750), (360, 640), (740, 300))
  photos = List.filled_by(20, at => Message {
    ..sent(at + 1, "Liza", 10, 2),
    title: "Family photos {at + 1}",
    kind: :photo,
  })

  recital = Message { ..video(0, 500), title: "Recital" }
  tab = opened_on([until("B", 420, 20)], [call_with_nanay()], [recital] + photos)
  tab.resize(width, height)
  plan_for_me(tab)
  tab.click("Accept this plan")
  download(tab, "Recital")
  tab.type("Real size", "400 MB")
  tab.click("Count this download")
  expect question(tab).starts_with(
    "Cut your call with Nanay short? Your call with Nanay on Wed 10 Mar would lose 20 min."
  )
  expect photos.count(photo => question(tab).contains("“{photo.title}”")) == 18
  expect_start_in_sight(tab, height)
  expect_end_within_reach(tab, height)
  tab.click("Go back")
  expect balances(tab) == ["420 MB"]
}

test "Undo's question about 40 downloads opens at its heading" {
  set_time_limit(2m)
  photos = List.filled_by(40, at => Message {
    ..sent(at, "Liza", 10, 2),
    title: "Family photos from the fiesta at Lola’s house {at + 1}",
    kind: :photo,
    status: :scheduled(:full, march(1)),
  })

  tab = opened_on([until("B", 900, 20)], [], photos)
  tab.resize(360, 640)
  tab.click("Download all 40 (400 MB)")
  tab.click("Undo")
  asked = question(tab)
  expect asked.starts_with("Undo something that used data?")
  expect photos.all(photo => asked.contains("“{photo.title}”"))
  expect asked.ends_with("and counts their 400 MB as unspent.")
  expect_start_in_sight(tab, 640)
  expect_end_within_reach(tab, 640)
  tab.click("Go ahead anyway")
  expect balances(tab) == ["900 MB"]
}

// Each thing that can make a question long.
type Topic = cut_calls | crowded_out | ended_vouchers | undone_downloads

// These are as long as a form allows, and have nowhere to break.
fn long_name(number: Int) -> Text { "{"W".repeat(58)}{number.zero_pad(2)}" }

// Each is 10 MB, and its smaller size is a guess.
fn downloads(count: Int, version: Version, date: Int) -> List<Message> {
  List.filled_by(count, id => Message {
    ..video(id, 10, status: :scheduled(version, march(date))),
    title: long_name(id),
  })
}

// Raises a question that's about `count` calls, downloads or vouchers.
fn asked_about(topic: Topic, count: Int, width: Int, height: Int) -> BrowserTab {
  all_of_b = video(count, count * 10, status: :scheduled(:full, march(9)))
  b = until("B", count * 10, 20)
  tab = match topic {
    :cut_calls => {
      people: List<Text> = ["Nanay", "Tatay", "Liza", "Bea", "Kuya Jun", long_name(0)]
      calls = List.filled_by(count, id => Call {
        ..video_call(id, 2, march(10)),
        person: people[id % people.size],
      })

      opened_on([b], calls, [all_of_b])
    }
    :crowded_out => opened_on([b], [], downloads(count, :full, 2) + [all_of_b])
    :ended_vouchers => opened_on(
      List.filled_by(count, id => Voucher { ..until(long_name(id), 10, 0), id }),
      [video_call(1, count * 2, march(0))],
      [],
    )
    :undone_downloads => opened_on([b], [], downloads(count, :full, 1))
  }

  tab.resize(width, height)
  match topic {
    :cut_calls | :crowded_out => download(tab, all_of_b.title)
    :ended_vouchers => i_called(tab, "person 1", day: "2027-02-28")
    :undone_downloads => {
      tab.click(css(".download-all"))
      tab.click("Undo")
    }
  }

  tab
}

test "every question opens at its start, and its end and its buttons can be reached" {
  set_time_limit(5m)
  (width, height) = each((340, 600), (740, 300))
  tab = asked_about(each(Topic.all), each(2, 30), width, height)
  expect_start_in_sight(tab, height)
  expect_end_within_reach(tab, height)
}

test "a question that's asked anew opens at its start, though he'd read to the end of the last" {
  set_time_limit(2m)
  tab = asked_about(:cut_calls, 30, 360, 640)
  expect_end_within_reach(tab, 640)
  enter_voucher(open_tab("/"), "Gift", "10", "2027-03-20")
  tab.click("Go ahead anyway")
  expect_start_in_sight(tab, 640)
}

test "a question about real sizes opens with its heading and its first field in sight" {
  set_time_limit(2m)
  (width, height) = each((340, 600), (740, 300))
  tab = opened_on([until("B", 900, 20)], [], downloads(30, :smaller, 1))
  tab.resize(width, height)
  if each(false, true) { tab.click(css(".download-all")) } else { download(tab, long_name(0)) }
  (frame, field) =
    (tab.bounding_box(css(".form-dialog")), tab.bounding_boxes(css(".form-dialog input"))[0])
  expect max(0.0, frame.y) <= tab.bounding_box(css(".form-dialog h2")).y
  expect field.y + field.height <= min(F64(height), frame.y + frame.height)
  expect not tab.overflows_horizontally(css(".form-dialog"))
}

test "the reports of his last few downloads don't cover a warning" {
  tab = opened_on([until("B", 130, 20)], [call_with_nanay()], downloads(4, :full, 1))
  for id in 0..3 {
    download(tab, long_name(id))
    wait(500ms)
  }

  expect tab.texts(css(".toast")).size == 3
  download(tab, long_name(3))
  expect question(tab).starts_with("Cut your call with Nanay short?")
  expect tab.texts(css(".toast")) == []
  tab.click("Go ahead anyway")
  expect tab.has_text(css(".toast"), long_name(3))
}
