import ./call { Call }
import ./change { Change, Decision, apply }
import ./fixtures {
  Sketch, call_made, download_now, download_of, promised_from, video, video_call, voucher,
  voyage_of,
}
import ./voyage { Rates, Route }

// The calls need 150 MB of the 200.
fn at_sea() -> Logbook {
  Logbook(
    voyage_of(
      [voucher(1, 200, 12)],
      [video_call(1, 10, 3), video_call(2, 20, 9)],
      [video(1, 50), video(2, 51), video(3, 180)],
    )
  )
}

fn Logbook.warning_for(self, change: Change) -> Warning {
  Warning.of_change(change, @voyage, apply(@voyage, change, 0), 0)
}

fn Logbook.cuts(self, change: Change) -> List<Text> {
  @warning_for(change).cuts.map(cut => "{cut.call.person} loses {cut.lost}, keeps {cut.left}")
}

fn Logbook.accept(edit self, change: Change) { @enter(:change(change), 0, @warning_for(change)) }

fn schedule(id: Int, day: Day) -> Change {
  :decide([Decision { message_id: id, choice: :schedule(:full, day) }])
}

test "the last spare megabyte needs no warning, and the next one names the call" {
  expect at_sea().warning_for(download_now(video(1, 50), :full)).is_empty()
  expect at_sea().cuts(download_now(video(2, 51), :full)) == ["person 2 loses 1, keeps 19"]
}

test "every call that loses is named" {
  expect at_sea().cuts(download_now(video(3, 180), :full))
    == ["person 1 loses 6, keeps 4", "person 2 loses 20, keeps 0"]
}

test "there's a warning when a download is scheduled, and again when it takes the data" {
  var book = at_sea()
  expect book.cuts(schedule(2, 1)) == ["person 2 loses 1, keeps 19"]
  book.accept(schedule(2, 1))
  expect book.cuts(download_now(book.voyage.messages[1], :full)) == ["person 2 loses 1, keeps 19"]
}

test "a long call, a new call, a dearer rate and a smaller voucher all warn too" {
  long_call = call_made(at_sea().voyage, video_call(1, 10, 3), 25, 0)
  expect at_sea().cuts(:make_call(long_call)) == ["person 2 loses 5, keeps 15"]
  expect at_sea().cuts(:put_call(video_call(3, 12, 1), none)) == ["person 2 loses 2, keeps 18"]
  route = at_sea().voyage.route()
  expect at_sea().cuts(:set_route(Route { ..route, rates: Rates { video: 8000 } }, route))
    == ["person 2 loses 5, keeps 15"]
  expect at_sea().cuts(:put_voucher(voucher(1, 200, 8), voucher(1, 200, 12)))
    == ["person 2 loses 20, keeps 0"]
}

test "a download that crowds out a later one says so" {
  var book = at_sea()
  book.accept(schedule(1, 10))
  expect book.warning_for(schedule(2, 10)).stranded.map(it => it.id) == [2]
  expect book.warning_for(download_of(video(2, 51), :smaller)).stranded.map(it => it.id) == [1]
}

test "accepting one warning doesn't let a worse change through" {
  var book = at_sea()
  mild = book.warning_for(download_now(video(2, 51), :full))
  expect book.enter(:change(download_now(video(3, 180), :full)), 0, mild) fails Warning { .. }
  expect book == at_sea()
}

// Says whether there's any way at all to pay for every call in full, without using the planner.
fn could_keep_every_promise(voyage: Voyage, today: Day) -> Bool {
  every date in today..=5 {
    promised_from(voyage, date, today)
      <= voyage.vouchers.filter(it => it.last_day >= date).sum(it => it.left)
  }
}

test "downloads that pass with no warning never break a promise" (sketch: Sketch) {
  var book = Logbook(sketch.voyage())
  if not could_keep_every_promise(book.voyage, sketch.today) { return }
  for message in sketch.voyage().messages {
    book.enter(:change(download_now(message, :full)), sketch.today, Warning {}) catch _ { continue }
    expect could_keep_every_promise(book.voyage, sketch.today)
  }
}

test "a warning doesn't say that a call loses all its minutes and keeps them too" {
  // The scheduled download costs the video call a minute, whose change would pay for the voice
  // call.
  calls = [video_call(1, 2, 1), Call { ..video_call(2, 2, 2), kind: :voice }]
  messages = [video(1, 2, status: :scheduled(:full, 1)), video(2, 1)]
  book = Logbook(voyage_of([voucher(1, 11, 12)], calls, messages))
  expect book.cuts(download_now(video(2, 1), :full)) == ["person 2 loses 2, keeps 0"]
}
