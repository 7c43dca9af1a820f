import ./advice { book }
import ./change { with_decisions }
import ./fixtures { Sketch, video, video_call, voucher, voyage_of }
import ./warning { Warning }

fn described(voyage: Voyage, today: Day) -> List<Text> {
  offers(voyage, Plan(voyage, today), today)
    .map(it => "{it.pick.message.title} {it.pick.version.name} by day {it.deadline}")
}

test "waiting messages come back to fill what a call leaves, and skipped ones don't" {
  voyage = voyage_of(
    [voucher(1, 100, 4), voucher(2, 900, 30)],
    [video_call(1, 10, 3)],
    [video(1, 150), video(2, 10), video(3, 400), video(4, 5, status: :skipped)],
  )

  expect described(voyage, 0) == ["video 2 full by day 4", "video 1 smaller by day 4"]
}

test "a message can draw on two expiring vouchers, if it's in time for the first" {
  voyage = voyage_of([voucher(1, 20, 4), voucher(2, 90, 8)], [], [video(1, 30), video(2, 70)])
  expect described(voyage, 0) == ["video 1 full by day 4", "video 2 full by day 8"]
}

test "a message that just empties one voucher leaves the next message to the next voucher" {
  voyage = voyage_of([voucher(1, 30, 4), voucher(2, 90, 8)], [], [video(1, 30), video(2, 70)])
  expect described(voyage, 0) == ["video 1 full by day 4", "video 2 full by day 8"]
}

test "data that outlasts the voyage is only offered when its date is near" {
  voyage = voyage_of([voucher(1, 100, 20)], [], [video(1, 30)])
  expect described(voyage, 17) == []
  expect described(voyage, 18) == ["video 1 full by day 20"]
  expect described(voyage, 21) == []
}

fn would_expire(voyage: Voyage, today: Day) -> Int {
  expiring_vouchers(voyage, Plan(voyage, today), today).sum(it => it.left)
}

test "taking the offers uses only data that would have expired" (sketch: Sketch) {
  (voyage, today) = (sketch.voyage(), sketch.today)
  picks = offers(voyage, Plan(voyage, today), today).map(it => it.pick)
  taken = with_decisions(voyage, book(voyage, picks.map(it => (it.message.id, it.version)), today))
  expect Warning(voyage, taken, today).is_empty()
  expect would_expire(taken, today) == would_expire(voyage, today) - picks.sum(it => it.size())
}
